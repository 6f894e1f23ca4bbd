// What a first visit shows, before there's any pool.
import icons { Icon }
import ../calendar
import ../rules/odds { Counters }
import ../rules/presets { Preset }
import ../rules/sample { sample_record }
import ../store/saved
import ../store/store
import ./dial { Dial }

pub view Welcome() {
  <div class="hero dark">
    <div class="pitch">
      <h1>"Know where you stand before you draw."</h1>
      <p>
        "Describe your game's rules, and log your draws and purchases. This page keeps your "
        "counters, checks your luck, and tells you what a prize could really cost."
      </p>
      <div class="row">
        <a class="button primary" href="/new-pool">"Describe your first pool"</a>
        // The sample takes the record's place, so it's offered only while there's nothing to lose.
        if not saved.is_unreadable and store.record.has_nothing_to_lose() {
          <button on.click={store.replace_record(sample_record(calendar.today))}>
            "Explore a sample"
          </button>
        }
      </div>
      <small>"There's no account. Your record stays in this browser."</small>
    </div>
    <figure>
      <Dial rules={Preset.coin_flip.rules()} counters={Counters { misses: 66 }}/>
      <figcaption>"Each ray is one draw. The longer it is, the better its odds."</figcaption>
    </figure>
  </div>
  <ul class="promises">
    <li>
      <Icon name={icons.layers}/>
      <h2>"Counters that follow the rules"</h2>
      <p>"They reset, and carry from one pool to the next, just as you say your game's do."</p>
    </li>
    <li>
      <Icon name={icons.clover}/>
      <h2>"Luck, honestly counted"</h2>
      <p>"See how you compare with fair players. A guaranteed prize never counts as luck."</p>
    </li>
    <li>
      <Icon name={icons.shield_check}/>
      <h2>"Plans within your limit"</h2>
      <p>"See your chance of the prize you want, and the worst-case cost, before you pay."</p>
    </li>
  </ul>
}
