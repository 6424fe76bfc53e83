// The clock that plays a pour out. The pour has already been made, so nothing has to wait for this.
import ./game { Pour }
import ./picture/layer

pub const seconds_per_letter = 0.23

// How many letters the newest pour has run for, or none once it has settled.
pub var time: F64? = none

pub fn start(pour: Pour) {
  if not Window.matches_media("(prefers-reduced-motion: reduce)") { run(layer.duration(pour)) }
}

pub fn settle() {
  run.stop()
  @time = none
}

action run(duration: F64) {
  restart if running

  @time = 0.0
  started = await Window.next_frame()
  while @time is some(so_far) and so_far < duration {
    now = await Window.next_frame()
    @time = (now - started) / 1000.0 / seconds_per_letter
  }

  @time = none
}
