// The sky and the city behind the towers, which follow the time of day.
import ../rules/workday { day_end, day_start, hour }
import ../state/session

// The widths and heights of the buildings on the skyline.
const skyline: List<(Int, Int)> = [
  (5, 34), (4, 52), (6, 27), (5, 44), (7, 62), (5, 31), (6, 48), (8, 24), (4, 57), (5, 39), (7, 29),
  (5, 66), (6, 41), (7, 26), (5, 50), (6, 36), (4, 59), (5, 30),
]

// This is 0 through the middle of the day, and rises to 100 at dawn and at dusk.
fn twilight_percent(time: Int) -> Int {
  from_dark = min(time - day_start, day_end - time)
  max(0, 100 - 100 * from_dark / (3 * hour))
}

pub view Sky() {
  live twilight = twilight_percent(session.now)

  <div class="sky" aria-hidden="true">
    <div class="twilight" style.opacity="{@twilight}%"></div>
    <div class="city">
      for i, block in skyline key i {
        <div style.width="{block.0}%" style.height="{block.1}%"></div>
      }
    </div>
  </div>
}
