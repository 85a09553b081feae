// The time of day in a scene, which begins just after 09:00 UTC on 2027-03-01.
import server/scenarios { checkpoint, move_clock, wait }

// The hour and the minute, as in "09:45".
pub fn on_the_clock(time: Moment) -> Text { "{time}"[11..16] }

// Waits until half a minute past this time today, so that what was due then is done.
pub fn wait_until(hour: Int, minute: Int = 0) {
  now = Moment.from_ms(checkpoint().at)
  time = now.round_down(24h) + 1h * hour + 1m * minute + 30s - now

  // A long wait moves the clock in jumps, and each miss would be late by part of one.
  wait(time, jumps: 1 + time.ms() / 5_000)
}

// Lets this many turns run out, if the limit is ten minutes.
pub fn miss_turns(count: Int) {
  for _ in 0..count {
    move_clock(10m)
    wait(3s)
  }
}
