// One bird's life, a turn at a time.
import random { Rng }
import ./experience { Experience }
import ./fat { Fat, Reserve }
import ./field { Field }
import ./habitat { Turn }
import ./night { Chill, Forecast }
import ./outlook { Prospect }
import ./plan { Plan }

const dash_cost = 2

// A bird that's no more exposed than this is as good as in cover, and feeds on under a hawk.
const near_cover = 10

// A bird that's `busy` is doing what it chose. One that's `hiding` was chased from there, and has
// lost the rest of its turn. It is `idle` between turns and all night.
pub type Activity = idle | busy | hiding | caught

pub type Bird {
  pub readonly name: Text,
  pub readonly reserve: Reserve,
  pub readonly experience: Experience,
  pub readonly plan: Plan,
  pub readonly choice: Size = 0,
  pub readonly activity: Activity = :idle,
  pub readonly nights: Int = 0,
}
  claim @choice < @plan.outlook.prospects.size
  // Whatever a bird is busy with, its plan rates nothing higher, given its fat and the time left.
  claim if @activity == :busy {
    every option in 0..@plan.outlook.prospects.size {
      @plan.rating(option, @plan.from, @reserve.fat)
        <= @plan.rating(@choice, @plan.from, @reserve.fat)
    }
  }

pub fn Bird.new(name: Str, reserves: Fat, forecast: Forecast, edit rng: Rng) -> Bird {
  hunches = Experience(edit rng)
  plan = Plan(hunches.outlook(forecast), 0)
  Bird { name, reserve: Reserve(reserves), experience: hunches, plan }
}

pub fn Bird.fat(self) -> Fat { @reserve.fat }

pub fn Bird.is_alive(self) -> Bool { @activity != :caught and @reserve.fat > 0 }

// The place that the bird last chose.
pub fn Bird.place(self) -> Prospect { @plan.outlook.prospects[@choice] }

// The bird plans afresh, from all that it has learned so far.
pub fn Bird.begin_turn(edit self, turn: Turn, forecast: Forecast, land: Field, edit rng: Rng) {
  require @is_alive()
  claim @activity == :busy and @plan.from == turn
  claim @plan.outlook == @experience.outlook(forecast)
  claim @reserve == old @reserve

  @experience.look_around(turn, land, edit rng)
  @plan = Plan(@experience.outlook(forecast), turn)
  @choice = @plan.best(turn, @reserve.fat)
  @activity = :busy
}

// Returns the meal that the bird found, which is 0 if it found none.
pub fn Bird.end_turn(edit self, edit land: Field, edit rng: Rng) -> Fat {
  require @activity is :busy | :hiding
  spec kind = old @place().habitat
  claim result == 0 or (old @activity == :busy and result == kind.meal(@plan.from))
  claim @fat() == fat.after(old @fat(), result, fat.turn_cost(kind.effort, old @fat()))

  place = @place()
  cost = fat.turn_cost(place.habitat.effort, @reserve.fat)
  var meal: Fat = 0
  if @activity == :busy {
    has_found = land.search(place.site, edit rng)
    @experience.learn(place.site, has_found)
    if has_found { meal = place.habitat.meal(@plan.from) }
  }

  @activity = :idle
  @reserve.eat(meal)
  @reserve.burn(cost)
  meal
}

pub fn Bird.is_in_view(self) -> Bool { @activity == :busy and @place().exposure > 0 }

pub fn Bird.is_in_the_open(self) -> Bool { @activity == :busy and @place().exposure > near_cover }

// The dash for cover is a reflex, and the one thing that a bird does without asking its plan.
pub fn Bird.see_hawk(edit self) {
  claim @fat() == if old @is_in_the_open() { max(old @fat() - dash_cost, 0) } else { old @fat() }

  if @is_in_the_open() {
    @activity = :hiding
    @reserve.burn(dash_cost)
  }

  @experience.see_hawk(@next_turn())
}

// A bird at its roost still holds yesterday's plan, but its next turn is the first of a day.
fn Bird.next_turn(self) -> Int {
  if @activity == :idle { 0 } else { @plan.from + 1 }
}

pub fn Bird.be_caught(edit self) {
  claim @reserve == old @reserve

  @activity = :caught
}

pub fn Bird.shiver(edit self, chill: Chill) {
  require @activity == :idle
  claim @fat() == max(old @fat() - night.watch_cost(chill), 0)

  @reserve.burn(night.watch_cost(chill))
}

pub fn Bird.greet_dawn(edit self, edit rng: Rng) {
  claim @reserve == old @reserve

  @nights += 1
  @experience.sleep(edit rng)
}
