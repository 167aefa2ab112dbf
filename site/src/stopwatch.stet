// The drill's clock, which goes on running while another of the page's tabs is showing.
import ./document
import ./rules/power { Time }
import ./rules/readings

pub var is_running = false
pub var speed = 60
var elapsed_ms = 0

pub live end = max(readings.finish(document.plan), readings.stand_down(document.plan))
pub live time: Time = (@elapsed_ms / 1000).clamp(0, @end)

// A hidden window's timers are slowed down, so this measures the time and doesn't count its turns.
task keep_time {
  run while @is_running

  var last = Clock.monotonic()
  while @time < @end {
    await sleep(100ms)
    now = Clock.monotonic()
    @elapsed_ms += (now - last).ms() * @speed
    last = now
  }

  @is_running = false
}

pub fn start_or_pause() {
  if @time == @end { @elapsed_ms = 0 }
  @is_running = not @is_running
}

pub fn go_to(second: Time) { @elapsed_ms = second * 1000 }

pub fn reset() { (@elapsed_ms, @is_running) = (0, false) }

pub fn set_speed(times: Int) { @speed = times }
