// The running world, and what the viewer can do to it.
import page
import shading { Vec2, vec2 }
import widgets/dialog
import widgets/toasts
import ./rules/clock { Seat }
import ./rules/ending { Bests }
import ./rules/field { Refusal }
import ./rules/night { Forecast }
import ./rules/spell { SpellNumber }
import ./rules/winter { Arrival }
import ./scene/lens { Lens }
import ./scene/world { News, World }
import ./views/words

// A hidden tab gets no frames, so the gap between two is limited.
const longest_frame = 0.25
const longest_step = 0.02

pub table Pace | label: Str | speed: F64 {
  paused       | "Pause"    | 0.0
  normal       | "Play"     | 1.0
  fast         | "Fast"     | 3.0
}

// Where the keyboard would put seed, in percent of the picture's width and height.
pub data Aim { left: Int, top: Int }
const aim_step = 5

// A press on the field, and where it began. It's a drag once it has strayed more than
// `most_wobble` pixels from there.
data Contact { pointer: Int, x: F64, y: F64, is_drag: Bool = false }
const most_wobble = 10.0

const endless_seed = 2

pub var world = World(endless_seed)
pub var bests = Bests()
pub var followed: Seat = 0
pub var pace = Pace.normal
pub var aim = Aim { left: 50, top: 60 }
var contact: Contact? = none

pub live end = ending.of(@world.winter)

// The newcomer that took the followed bird's place at the last dawn, until a name is picked.
pub var arrival: Arrival? = none

task keep_time {
  var last_frame = await Window.next_frame()
  loop {
    now = await Window.next_frame()

    // No bird is lost behind the question of whether to leave.
    speed = if leave_spell.running { 0.0 } else { @pace.speed }
    var unspent = min((now - last_frame) / 1000.0, longest_frame) * speed
    last_frame = now
    while unspent > 0.0 and not @world.winter.is_over() {
      @world.step(F32(min(unspent, longest_step)))
      if ending.of(@world.winter) is some(reached) { @bests.record(reached) }
      unspent -= longest_step
    }

    for news in @world.take_news() {
      if news is :dawned(_) { @arrival = @world.arrivals.get(@followed) }
      tell(news)
    }
  }
}

// Only a toast that has a button goes when its action is stopped.
action tell(news: News) {
  overlap if running

  _ = await toasts.show_with_button(words.tell(news), "OK", duration: 5s)
}

pub fn make_contact(event: PointerEvent) {
  @contact = Contact { pointer: event.id, x: event.x, y: event.y }
}

pub fn track(event: PointerEvent) {
  if edit @contact is some(held) and held.pointer == event.id {
    (across, down) = (event.x - held.x, event.y - held.y)
    if across * across + down * down > most_wobble * most_wobble { held.is_drag = true }
  }
}

// The browser has taken the press over to scroll, and will send no click.
pub fn lose_contact() { @contact = none }

// A drag ends with a click too, and a screen reader may click with no press at all.
pub fn touch(event: PointerEvent) {
  if @contact.take() is some(held) and held.is_drag { return }
  scatter_at(event.x / event.width, event.y / event.height)
}

// The arrows move the aim over the snow, and Enter or the space bar scatters seed there.
pub fn press(event: KeyEvent) {
  if event.alt or event.ctrl or event.meta { return }
  match event.key {
    "ArrowLeft" => @aim.left = max(@aim.left - aim_step, 5)
    "ArrowRight" => @aim.left = min(@aim.left + aim_step, 95)
    "ArrowUp" => @aim.top = max(@aim.top - aim_step, 30)
    "ArrowDown" => @aim.top = min(@aim.top + aim_step, 95)
    "Enter" | " " => scatter_at(F64(@aim.left) / 100.0, F64(@aim.top) / 100.0)
    else => return
  }

  event.prevent_default()
}

fn field_lens() -> Lens {
  box = page.rect(".field canvas") else panic("the field is always on the page")
  Lens(F32(box.width), F32(box.height))
}

// `across` and `down` are shares of the picture's width and height.
fn scatter_at(across: F64, down: F64) {
  lens = field_lens()
  throw(lens.ground_at(vec2(F32(across), F32(down)) * lens.size))
}

pub fn scatter() { throw(@world.anywhere()) }

fn throw(place: Vec2) {
  explain.stop()
  @world.scatter(place, field_lens()) catch failure {
    if failure is Refusal(refusal) { explain(refusal) }
  }
}

// This disables its button, and may make a refusal untrue.
pub fn take_back() {
  explain.stop()
  @world.take_back()
  Window.focus("scatter-button")
}

// Each of these puts the last one away, so they never stack up.
action explain(refusal: Refusal) {
  restart if running

  _ = await toasts.show_with_button(words.explain(refusal), "OK", kind: :warning, duration: 5s)
}

pub fn send_hawk() { @world.send_hawk() }

pub fn set_forecast(forecast: Forecast) { @world.set_forecast(forecast) }

pub fn set_pace(chosen: Pace) { @pace = chosen }

pub fn follow(seat: Seat) {
  @followed = seat
  @arrival = none
}

pub fn start_spell(number: SpellNumber) { begin(World.of_spell(number)) }

pub action leave_spell(number: SpellNumber) {
  skip if running

  may_leave = @world.winter.is_over()
    or await dialog.confirm(
      "Abandon spell {number}?",
      detail: "You'll go back to a fresh endless winter, and this attempt won't count.",
      accept: "Abandon it",
      decline: "Keep going",
      is_destructive: true,
    )

  if may_leave { begin(World(endless_seed)) }
}

fn begin(take fresh: World) {
  tell.stop()
  explain.stop()
  @world = fresh
  @arrival = none

  // The ending's buttons go with it, and on a phone the field may be out of sight above them.
  Window.focus("spell-button")
  Window.scroll_into_view("stage")
}
