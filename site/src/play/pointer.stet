// A mouse or a finger on the field. A press scatters seed, unless it turns into a drag.
import ../play

// A press, and where it began. It's a drag once it has strayed more than `most_wobble` pixels from
// there.
data Press { pointer: Int, x: F64, y: F64, is_drag: Bool = false }
const most_wobble = 10.0

var press: Press? = none

pub fn begin_press(event: PointerEvent) {
  @press = Press { pointer: event.id, x: event.x, y: event.y }
}

pub fn watch_for_drag(event: PointerEvent) {
  if edit @press is some(held) and held.pointer == event.id {
    (across, down) = (event.x - held.x, event.y - held.y)
    if across * across + down * down > most_wobble * most_wobble { held.is_drag = true }
  }
}

// The browser has taken the press over to scroll, and will send no click.
pub fn cancel_press() { @press = none }

// A drag ends with a click too, and a screen reader may click with no press at all.
pub fn click(event: PointerEvent) {
  if @press.take() is some(held) and held.is_drag { return }
  play.scatter_in_the_picture(event.x / event.width, event.y / event.height)
}
