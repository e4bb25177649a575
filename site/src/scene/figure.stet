// A bird as it's seen: how it flies, hops and pecks on its way to what it has chosen.
import math { pi }
import random { Rng }
import shading { Vec2, direction, mix, sign, sin, smoothstep, vec2 }
import ../rules/fat { Fat, max_fat }
import ./ground { Plot, Spot, between }

// A flight has to leave some of the turn for feeding.
const longest_flight = 1.9

// A bird lands this far short of where it will feed at a pile, and then keeps to an oval with these
// radii.
const run_in = 1.5
const feeding_patch: Vec2 = vec2(0.7, 0.2)

// spruce.stet keeps a feeding bird off the boughs by these two. The first is how far it gets from
// its place at a pile. The second is how far paint/birds.stet draws the fattest to each side of its
// feet, and above them.
pub const straying: Vec2 = feeding_patch + vec2(run_in, run_in)
pub const bulk: Vec2 = vec2(3.8, 5.8)

pub type Errand =
  | glean(hedge: Plot)
  | forage(patch: Plot)
  | feed(pile: Vec2, stand: Vec2)
  | sit(Spot)
  | die

pub type Gait = standing | pecking | hopping | flying | dodging | falling

// One hop, flight or pause. `progress` runs from 0.0 to 1.0.
pub data Move { gait: Gait, from: Spot, to: Spot, seconds: F32, progress: F32 = 0 }

// `plumpness` follows the bird's fat smoothly, from 0.0 to 1.0. `faded` goes the same way once it
// has died. `aim` is where it's hopping to, and `veer` is the angle by which it's straying.
pub type Figure {
  pub readonly errand: Errand,
  pub readonly move: Move,
  pub readonly plumpness: F32,
  pub readonly facing: F32 = 1,
  pub readonly faded: F32 = 0,
  aim: Vec2 = Vec2.zero(),
  veer: F32 = 0,
}

pub fn Figure.new(spot: Spot, reserves: Fat) -> Figure {
  Figure {
    errand: :sit(spot),
    move: Move { gait: :standing, from: spot, to: spot, seconds: 1 },
    plumpness: F32(reserves) / max_fat,
  }
}

pub fn Figure.spot(self) -> Spot {
  t = @move.progress
  (along, rise) = match @move.gait {
    :standing | :pecking => (t, F32(0))
    :hopping => (t, sin(t * pi) * 0.8)
    :dodging => (t * (2 - t), F32(0))
    :falling => (t * t, F32(0))

    // Small birds bound through the air, dipping between bursts of wingbeats.
    :flying => (
      mix(t, smoothstep(0, 1, t), 0.6),
      sin(t * pi) * (1.5 + @move.seconds * 3 + sin(t * @move.seconds * 11)),
    )
  }

  @move.from.mix(@move.to, along).raised(rise)
}

pub fn Figure.send(edit self, errand: Errand, edit rng: Rng) {
  if errand == @errand { return }
  @errand = errand
  @set_off(edit rng)
}

fn Figure.set_off(edit self, edit rng: Rng) {
  here = @spot().place
  @aim = @next_aim(edit rng)
  match @errand {
    :glean(_) => @fly(Spot { place: @aim })

    // It lands short and runs in, so its tracks show which way it came.
    :forage(patch) => @fly(Spot { place: toward(@aim, here, patch.reach.y) })
    :feed(_, _) => @fly(Spot { place: toward(@aim, here, run_in) })
    :sit(perch) => @fly(perch)
    :die => @begin(:falling, Spot { place: here + vec2(0, 2), lift: vec2(@spot().lift.x, 0) }, 1.2)
  }
}

// It springs up and back, and then settles to its errand again.
pub fn Figure.dodge(edit self) {
  here = @spot()
  @begin(:dodging, Spot { ..here, lift: here.lift + vec2(@facing * -8, 7) }, 0.45)
}

pub fn Figure.be_carried(edit self, spot: Spot) {
  @errand = :die
  @move = Move { gait: :falling, from: spot, to: spot, seconds: 1, progress: 1 }
}

// Returns the move that has just ended, if one has.
pub fn Figure.step(edit self, seconds: F32, reserves: Fat, edit rng: Rng) -> Move? {
  @plumpness = mix(@plumpness, F32(reserves) / max_fat, min(seconds * 2, 1))
  if @errand == :die { @faded = min(@faded + seconds / 9, 1) }
  @move.progress = min(@move.progress + seconds / @move.seconds, 1)
  if @move.progress < 1 { return none }
  ended = @move
  if ended.gait == :dodging { @set_off(edit rng) } else { @carry_on(edit rng) }
  ended
}

fn Figure.carry_on(edit self, edit rng: Rng) {
  match @errand {
    :glean(_) => @search(1.4, 0.55, edit rng)
    :forage(_) => @search(2, 0.18, edit rng)
    :feed(pile, _) => {
      @search(0.6, 0.5, edit rng)
      if @move.gait != :hopping {
        @facing = if pile.x < @move.to.place.x { -1 } else { 1 }
      }
    }
    :sit(perch) => {
      if rng.chance(0.3) { @facing = -@facing }
      @begin(:standing, perch, between(1, 3, edit rng))
    }
    :die => {}
  }
}

// A bird dawdles under a hedge, and hurries in the open.
fn Figure.search(edit self, stride: F32, chance_of_pausing: F64, edit rng: Rng) {
  here = @move.to
  has_arrived = (@aim - here.place).length() < stride
  if has_arrived { @aim = @next_aim(edit rng) }
  if has_arrived or rng.chance(chance_of_pausing) {
    gait: Gait = if rng.chance(0.7) { :pecking } else { :standing }
    @begin(gait, here, between(0.25, 0.45, edit rng))
  } else {
    hop = (@aim - here.place).normalize_or_zero().rotate(direction(@veer)) * stride
    @veer = (@veer + between(-0.45, 0.45, edit rng)).clamp(-0.8, 0.8)
    @begin(:hopping, Spot { place: here.place + hop }, 0.13 + @plumpness * 0.07)
  }
}

fn Figure.next_aim(self, edit rng: Rng) -> Vec2 {
  match @errand {
    :glean(hedge) => {
      t = between(0, 1, edit rng)
      hedge.along(t) + vec2(0, between(2, 4 + t * (1 - t) * 28, edit rng))
    }
    :forage(patch) => patch.somewhere_inside(edit rng)
    :feed(_, stand) => Plot { center: stand, reach: feeding_patch }.somewhere_inside(edit rng)
    :sit(_) | :die => @aim
  }
}

fn Figure.fly(edit self, to: Spot) {
  from = @spot()
  distance = (to.place - from.place).length() + (to.lift - from.lift).length() * 0.5
  @begin(:flying, to, min(0.2 + distance / mix(80, 38, @plumpness), longest_flight))
}

fn Figure.begin(edit self, gait: Gait, to: Spot, seconds: F32) {
  from = @spot()
  across = to.place.x + to.lift.x - from.place.x - from.lift.x
  if across.abs() > 0.1 { @facing = sign(across) }
  @move = Move { gait, from, to, seconds }
}

fn toward(from: Vec2, to: Vec2, most: F32) -> Vec2 {
  from + (to - from).normalize_or_zero() * min(most, (to - from).length())
}
