// How long a turn may take, and how much of this one is left.
import icons { Icon }
import locale
import ../../share/time_limits { TimeLimit }
import ../../src/clocks
import ../../src/tales { ShownTale }
import ./viewer

pub view LimitCard(tale: ShownTale) {
  <section class="card stack">
    <h2>"Time limit"</h2>
    <p class="limit">
      if tale.limit is :unlimited {
        "Turns have no time limit."
      } else {
        "Each turn may take {tale.limit.label}. Miss one, and you go to the end of the line. Miss two, and you only read the ending."
      }
    </p>
    if tale.host.is_me {
      // These aren't a select, since each limit that the arrow keys passed would restart the clock.
      <div class="row limits" role="group" aria-label="Time limit">
        for limit in TimeLimit.all key limit {
          <button
            class="small"
            aria-pressed={limit == tale.limit}
            on.click={await Server.clocks.set_limit(tale.id, limit)}
          >
            {limit.label}
          </button>
        }
      </div>
      if tale.stage is :running {
        <small class="muted">"A different limit starts this turn's clock afresh."</small>
      }
    }
  </section>
}

// Tells someone who has missed a turn what became of it.
pub view MissNotice(tale: ShownTale) {
  if news_of_miss(tale) is some(news) { <p class="alert warning missed" role="status">{news}</p> }
}

fn news_of_miss(tale: ShownTale) -> Text? {
  if viewer.is_reader(tale) {
    next = if tale.stage is :ended {
      ""
    } else {
      " You'll still read the ending, and the host can put you back in line."
    }

    return "You ran out of time twice, so you're a reader.{next}"
  }

  if tale.my_misses == 0 or tale.stage is :ended or not tale.my_version.is_empty() { return none }
  place = if viewer.is_holder(tale.holder) { "have the bones again" } else { "are back in line" }
  "You ran out of time on a turn, and {place}. If you miss another, you'll become a reader."
}

// How far the server's clock is ahead of this device's. It's the server's that sets a deadline.
var lead = 0s

// However many clocks a screen shows, the server is asked just once for them all.
var clocks_shown = 0

task compare_clocks {
  run while @clocks_shown > 0

  loop {
    // If the server is out of reach, the last answer stands.
    _ = { @lead = (await Server.clocks.time()) - Clock.now() } catch _ {}
    await sleep(1m)
  }
}

pub view TimeLeft(deadline: Moment) {
  var now = Clock.now()
  live seconds = (deadline - @now - @lead).ms().ceil_div(1000)

  task tick {
    restart on deadline

    @clocks_shown += 1
    on_exit(() => @clocks_shown -= 1)
    loop {
      @now = Clock.now()
      await sleep(1s)
    }
  }

  <p class="time-left with-icon" role="timer">
    <Icon name={icons.hourglass}/>
    if @seconds > 0 { "{locale.duration(1s * @seconds)} left" } else { "Time is up" }
  </p>
}
