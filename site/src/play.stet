// The running world, and what the viewer can do to it.
import shading { vec2 }
import widgets/toasts
import ./paint/lens { Lens }
import ./rules/clock { Seat }
import ./rules/night { Forecast }
import ./scene/world { World }
import ./views/words

// A hidden tab gets no frames, so the gap between two is limited.
const longest_frame = 0.25
const longest_step = 0.02

pub table Pace | label: Str | speed: F64 {
  paused       | "Pause"    | 0.0
  normal       | "Play"     | 1.0
  fast         | "Fast"     | 3.0
}

pub var world = World(2)
pub var followed: Seat = 0
pub var pace = Pace.normal

task keep_time {
  var last_frame = await Window.next_frame()
  loop {
    now = await Window.next_frame()
    var unspent = min((now - last_frame) / 1000.0, longest_frame) * @pace.speed
    last_frame = now
    while unspent > 0.0 {
      @world.step(F32(min(unspent, longest_step)))
      unspent -= longest_step
    }

    for news in @world.take_news() { toasts.show(words.tell(news)) }
  }
}

pub fn touch(event: PointerEvent) {
  lens = Lens(F32(event.width), F32(event.height))
  point = vec2(F32(event.x), F32(event.y)) * lens.pixel
  @world.scatter(lens.ground_at(point))
}

pub fn scatter() { @world.scatter_anywhere() }

pub fn send_hawk() { @world.send_hawk() }

pub fn set_forecast(forecast: Forecast) { @world.set_forecast(forecast) }

pub fn set_pace(chosen: Pace) { @pace = chosen }

pub fn follow(seat: Seat) { @followed = seat }
