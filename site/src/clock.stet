// The town's time, which the lights and the cars follow.

// The town's seconds go by this many times faster than real ones.
const speed = 5.0

pub var time = 0.0
pub var is_running = not Window.matches_media("(prefers-reduced-motion: reduce)")

pub live second = @time.floor().to_int_clamped()

pub fn toggle() { @is_running = not @is_running }

task tick {
  run while @is_running

  var last_frame = await Window.next_frame()
  loop {
    now = await Window.next_frame()

    // A hidden tab gets no frames, so a long gap counts as a short one.
    @time += min(now - last_frame, 250.0) / 1000.0 * speed
    last_frame = now
  }
}
