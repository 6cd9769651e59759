// The trains that try out the closed circuits.
import ../rules/trains
import ./checks
import ./workbench

// This is in gauges a second, which is about 110 km/h at full size.
const speed = 21.0

var is_power_on = false
pub var traveled = 0.0

pub live courses = trains.courses(workbench.layout, checks.all_loops)
pub live is_running = @is_power_on and not @courses.is_empty()

pub fn toggle() { @is_power_on = not @is_running and not @courses.is_empty() }

task drive {
  run while @is_running

  var last_frame = await Window.next_frame()
  loop {
    now = await Window.next_frame()

    // A hidden tab gets no frames, so the gap is limited.
    @traveled += min(now - last_frame, 50.0) / 1000.0 * speed * workbench.plan.scale.gauge
    last_frame = now
  }
}
