// The verdict on one question of luck, and how the score got there.
import ../rules/luck { Gamble, Luck, Question, Score, Verdict, judge, running_scores }
import ./axes { Axes, spaced_out }
import ./plot { Plot }

table title(question: Question) -> Str {
  :prize    => "Drawing a prize"
  :featured => "Getting the featured one"
}

table headline(verdict: Verdict) -> Str {
  :too_early      => "Too early to tell"
  :fits           => "Fits the stated odds"
  :unusually_low  => "Unusually unlucky"
  :unusually_high => "Unusually lucky"
}

pub view LuckCard(question: Question, gambles: List<Gamble>) {
  live judged = judge(gambles)

  <article class="card dark luck" aria-label={title(question)}>
    <h2>{title(question)}</h2>
    if gambles.is_empty() {
      <p class="verdict">"Nothing has been left to chance"</p>
      return
    }
    <p class="verdict {@judged.verdict.name}">{headline(@judged.verdict)}</p>
    <p class="score">{summary(question, @judged.score)}</p>
    <Standing judged={@judged}/>
    <SurplusChart question={question} scores={running_scores(gambles)}/>
  </article>
}

fn summary(question: Question, score: Score) -> Text {
  tries = match question {
    :prize => score.tries.with_noun("draw that could have missed", "draws that could have missed")
    :featured => score.tries.with_noun("chance at it", "chances at it")
  }

  "You won {score.wins} of {tries}. The odds predict {score.expected.to_fixed(1)}."
}

view Standing(judged: Luck) {
  share = (judged.luckier_than * 100.0).round().to_int_clamped(0, 100)
  amount = match share {
    0 => "under 1%"
    100 => "over 99%"
    else => "about {share}%"
  }

  <div class="standing">
    <div class="scale" aria-hidden="true"><span style.left="{share}%"></span></div>
    <p>"Luckier than {amount} of players with the same chances."</p>
  </div>
}

view SurplusChart(question: Question, scores: List<Score>) {
  shown = spaced_out(scores.size - 1).map(at => scores[at])
  reach = 1.05
    * max(1.0, shown.map(score => max(score.surplus().abs(), score.usual_range())).max() else 0.0)
  axes = Axes { x_max: F64(scores.size - 1), y_min: -reach, y_max: reach }
  upper = shown.map(score => (F64(score.tries), score.usual_range()))
  lower = shown.reversed().map(score => (F64(score.tries), -score.usual_range()))

  band = axes.points(upper + lower)

  <Plot
    axes={axes}
    label="Wins above or below what the odds would give, over time"
    x_title={if question == :prize { "Draws" } else { "Chances at the featured prize" }}
    y_label={signed}
  >
    <polygon class="band" points={band}/>
    <polyline
      class="surplus"
      points={axes.points(shown.map(score => (F64(score.tries), score.surplus())))}
    />
  </Plot>
  <small>"The line is your wins above or below the odds. The band is the usual range."</small>
}

fn signed(number: Int) -> Text {
  if number > 0 { "+{number}" } else { "{number}".replace("-", "−") }
}
