// The keys, while the field has the focus. The arrows move an aim over the snow, and Enter or the
// space bar scatters seed there.
import ../play

// This is in percent of the picture's width and height.
pub data Aim { left: Int, top: Int }
const aim_step = 5

pub var aim = Aim { left: 50, top: 60 }

pub fn handle_key(event: KeyEvent) {
  if event.alt or event.ctrl or event.meta { return }
  match event.key {
    "ArrowLeft" => @aim.left = max(@aim.left - aim_step, 5)
    "ArrowRight" => @aim.left = min(@aim.left + aim_step, 95)
    "ArrowUp" => @aim.top = max(@aim.top - aim_step, 30)
    "ArrowDown" => @aim.top = min(@aim.top + aim_step, 95)
    "Enter" | " " => play.scatter_in_the_picture(F64(@aim.left) / 100.0, F64(@aim.top) / 100.0)
    else => return
  }

  event.prevent_default()
}
