// The world on the page, and all that changes it. The files in play/ decide when, from the frames,
// the pointer, the keys and the spell's buttons.
import page
import shading { Vec2, vec2 }
import ./play/messages
import ./rules/clock { Seat }
import ./rules/ending { Bests }
import ./rules/field { Refusal }
import ./rules/night { Forecast }
import ./rules/winter { Arrival }
import ./scene/lens { Lens }
import ./scene/world { World }

const longest_step = 0.02

pub const endless_seed = 2

pub var world = World(endless_seed)
pub var bests = Bests()
pub var followed: Seat = 0

// The newcomer that took the followed bird's place at the last dawn, until a name is picked.
pub var arrival: Arrival? = none

pub live end = ending.of(@world.winter)

pub fn replace_world(take fresh: World) {
  messages.withdraw_all()
  @world = fresh
  @arrival = none
}

pub fn pass_time(seconds: F64) {
  var unspent = seconds
  while unspent > 0.0 and not @world.winter.is_over() {
    @world.step(F32(min(unspent, longest_step)))
    if ending.of(@world.winter) is some(reached) { @bests.record(reached) }
    unspent -= longest_step
  }

  for news in @world.take_news() {
    if news is :dawned(_) { @arrival = @world.arrivals.get(@followed) }
    messages.tell(news)
  }
}

pub fn send_hawk() { @world.send_hawk() }

pub fn set_forecast(forecast: Forecast) { @world.set_forecast(forecast) }

pub fn follow(seat: Seat) {
  @followed = seat
  @arrival = none
}

// ## Seed

pub fn scatter_anywhere() {
  scatter_on_the_ground(@world.anywhere(), measure_the_field())
}

// `across` and `down` are shares of the picture's width and height.
pub fn scatter_in_the_picture(across: F64, down: F64) {
  lens = measure_the_field()
  scatter_on_the_ground(lens.ground_at(vec2(F32(across), F32(down)) * lens.size), lens)
}

fn scatter_on_the_ground(aim: Vec2, lens: Lens) {
  messages.withdraw_refusal()
  @world.scatter(aim, lens) catch failure {
    if failure is Refusal(refusal) { messages.explain(refusal) }
  }
}

fn measure_the_field() -> Lens {
  box = page.rect(".field canvas") else panic("the field is always on the page")
  Lens(F32(box.width), F32(box.height))
}

// This disables its button, and may make a refusal untrue.
pub fn take_back() {
  messages.withdraw_refusal()
  @world.take_back()
  Window.focus("scatter-button")
}
