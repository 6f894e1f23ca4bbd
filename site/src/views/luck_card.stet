// The verdict on one question of luck, and how the score got there.
import ../rules/luck { Luck, Question, Reading, Verdict }
import ../rules/words
import ./axes { Axes }
import ./plot { Plot }

table title(question: Question) -> Str {
  :prize    => "Drawing a prize"
  :featured => "Getting the featured one"
}

table headline(verdict: Verdict) -> Str {
  :too_early      => "Too early to tell"
  :fits           => "Fits the stated odds"
  :unusually_low  => "Unusually unlucky"
  :unusually_high => "Unusually lucky"
}

table rivals(question: Question) -> Str {
  :prize    => "fair players who make the same draws"
  :featured => "players with the same chances"
}

table legend(question: Question) -> Str {
  :prize    => "The line is your wins above or below the fair players' average."
  :featured => "The line is your wins above or below the odds."
}

pub view LuckCard(question: Question, reading: Reading) {
  judged = reading.luck

  <article class="card dark luck" aria-label={title(question)}>
    <h2>{title(question)}</h2>
    if not reading.has_any_chance() {
      <p class="verdict">"Nothing has been left to chance"</p>
      return
    }
    <p class="verdict {judged.verdict.name}">{headline(judged.verdict)}</p>
    <p class="score">{summary(question, judged)}</p>
    <RankScale question={question} judged={judged}/>
    <SurplusChart question={question} reading={reading}/>
  </article>
}

fn summary(question: Question, judged: Luck) -> Text {
  won = match question {
    :prize => "{judged.wins.with_noun("prize", "prizes")} in {words.draws(judged.tries)}, not counting guarantees"
    :featured => "{judged.wins} of {judged.tries.with_noun("chance at it", "chances at it")}"
  }

  "You won {won}. The odds predict {judged.expected.to_fixed(1)}."
}

view RankScale(question: Question, judged: Luck) {
  share = (judged.luckier_than * 100.0).round().to_int_clamped(0, 100)
  amount = match share {
    0 => "under 1%"
    100 => "over 99%"
    else => "about {share}%"
  }

  <div class="standing">
    <div class="scale" aria-hidden="true"><span style.left="{share}%"></span></div>
    <p>"Luckier than {amount} of {rivals(question)}."</p>
  </div>
}

view SurplusChart(question: Question, reading: Reading) {
  shown = reading.points
  farthest = shown.map(point => max(point.surplus.abs(), max(point.high, -point.low))).max()
  reach = 1.05 * max(1.0, farthest else 0.0)
  axes = Axes { x_max: F64(reading.luck.tries), y_min: -reach, y_max: reach }
  upper = shown.map(point => (F64(point.tries), point.high))
  lower = shown.reversed().map(point => (F64(point.tries), point.low))

  band = axes.points(upper + lower)

  <Plot
    axes={axes}
    label="Wins above or below what the odds would give, over time"
    x_title={if question == :prize { "Draws" } else { "Chances at the featured prize" }}
    y_label={signed}
  >
    <polygon class="band" points={band}/>
    <polyline
      class="surplus"
      points={axes.points(shown.map(point => (F64(point.tries), point.surplus)))}
    />
  </Plot>
  <small>"{legend(question)} The band is the usual range."</small>
}

fn signed(number: Int) -> Text {
  if number > 0 { "+{number}" } else { "{number}".replace("-", "−") }
}
