// One bird's life, a turn at a time.
import random { Rng }
import ./experience { Experience, alarm_turns, has_learned }
import ./fat { Fat, Reserve, dash_cost }
import ./field { Field }
import ./habitat { Turn }
import ./journal { Cause }
import ./night { Chill, Forecast }
import ./outlook { Outlook, Prospect }
import ./plan { Plan }

// A bird that's no more exposed than this is as good as in cover, and feeds on under a hawk.
pub const near_cover = 10

// A bird that's `busy` is doing what it chose. One that's `hiding` has fled from there, and has
// lost the rest of its turn. It is `idle` between turns and all night.
pub type Activity = idle | busy | hiding | caught

pub type Bird {
  pub readonly name: Text,
  pub readonly reserve: Reserve,
  pub readonly experience: Experience,
  pub readonly plan: Plan,
  pub readonly choice: Size = 0,
  pub readonly activity: Activity = :idle,
  has_seen_hawk_this_turn: Bool = false,
  roosted_with: Fat,
}
  claim @choice < @plan.outlook.prospects.size
  claim if @activity == :busy { @reserve.fat > 0 }
  // Whatever a bird is busy with, its plan rates nothing higher, given its fat and the time left.
  claim if @activity == :busy {
    every option in 0..@plan.outlook.prospects.size {
      @plan.rating(option, @plan.from, @reserve.fat)
        <= @plan.rating(@choice, @plan.from, @reserve.fat)
    }
  }
  // A bird is only ever in hiding because its plan rated the dash higher than staying, and so never
  // after a dash that took the last of its fat.
  claim if @activity == :hiding {
    @reserve.fat > 0 and any at_alarm: Fat {
      at_alarm == @reserve.fat + dash_cost
        and @plan.rating_of_fleeing(@choice, at_alarm) > @plan.rating_of_staying(@choice, at_alarm)
    }
  }
  // A bird only stays in the open under a hawk if its plan rates the dash no higher.
  claim if @is_risking_the_hawk() {
    @plan.rating_of_fleeing(@choice, @reserve.fat) <= @plan.rating_of_staying(@choice, @reserve.fat)
  }

// What the bird believes of each place, and what it planned with, agree with the real field.
pub spec fn Bird.is_true_to(self, land: Field) -> Bool {
  @experience.is_true_to(land) and land.agrees(@place().site, @place().habitat, @place().exposure)
}

pub fn Bird.new(name: Str, reserves: Fat, forecast: Forecast, edit rng: Rng) -> Bird {
  claim result.activity == :idle and result.reserve.fat == reserves
  claim every land: Field { result.is_true_to(land) }

  hunches = Experience(edit rng)
  plan = Plan(hunches.outlook(forecast), 0)
  Bird { name, reserve: Reserve(reserves), experience: hunches, plan, roosted_with: reserves }
}

pub fn Bird.fat(self) -> Fat { @reserve.fat }

// A plan ends at sunset, so its map keeps the fat that a bird roosted with until its next turn.
pub fn Bird.fat_on_the_map(self) -> Fat {
  if @activity == :idle { @roosted_with } else { @fat() }
}

pub fn Bird.is_alive(self) -> Bool { @activity != :caught and @reserve.fat > 0 }

pub fn Bird.cause_of_death(self) -> Cause? {
  claim (result is none) == @is_alive()

  if @activity == :caught { :caught } else if @reserve.fat == 0 { :starved } else { none }
}

// The place that the bird last chose.
pub fn Bird.place(self) -> Prospect { @plan.outlook.prospects[@choice] }

// The bird plans afresh, from all that it has learned so far.
pub fn Bird.begin_turn(edit self, turn: Turn, forecast: Forecast, land: Field, edit rng: Rng) {
  require @is_alive()
  claim @activity == :busy and @plan.from == turn and not @is_risking_the_hawk()
  claim @plan.outlook == Outlook {
    forecast,
    prospects: @experience.prospects,
    wariness: old @experience.wariness,
    calm_from: old @experience.calm_from,
  }

  claim @experience.calm_from == old @experience.calm_from
  claim @reserve == old @reserve
  claim land.sites.has(@place().site)
  claim if (old self).is_true_to(land) { @is_true_to(land) }

  @experience.look_around(turn, land, edit rng)
  @plan = Plan(@experience.outlook(forecast), turn)
  @choice = @plan.best(turn, @reserve.fat)
  @activity = :busy
  @has_seen_hawk_this_turn = false
}

// Returns the meal that the bird found, which is 0 if it found none.
pub fn Bird.end_turn(edit self, edit land: Field, edit rng: Rng) -> Fat {
  require @activity is :busy | :hiding
  spec site = old @place().site
  spec kind = old @place().habitat

  // It eats just when it has taken a meal from the place that it chose.
  claim result
    == if land.stock(site) < (old land).stock(site) { kind.meal(old @plan.from) } else { 0 }
  claim if old @activity == :hiding { identical(land, old land) and @experience == old @experience }
  claim if old @activity == :busy and site is :pile(_) and (old land).sites.has(site) {
    result == kind.meal(old @plan.from)
  }

  claim if (old self).is_true_to(old land) {
    land.meals() == (old land).meals() - Int(result > 0 and site is :pile(_))
  }

  claim @experience.prospects.size == old @experience.prospects.size
  claim every i, was in old @experience.prospects {
    was.site == site or @experience.prospects[i] == was
  }

  // It learns what it really found.
  claim every i, was in old @experience.prospects {
    if old @activity == :busy and was.site == site {
      has_learned(
        was.luck,
        @experience.prospects[i].luck,
        land.stock(site) < (old land).stock(site),
      )
    }
  }

  claim @activity == :idle and @fat_on_the_map() == @fat()
  claim if (old self).is_true_to(old land) { @is_true_to(land) }
  claim @fat() == fat.after(old @fat(), result, fat.turn_cost(kind.effort, old @fat()))

  place = @place()
  cost = fat.turn_cost(place.habitat.effort, @reserve.fat)
  var meal: Fat = 0
  if @activity == :busy {
    has_found = land.search(place.site, edit rng)
    @experience.learn(place.site, has_found)
    if has_found { meal = place.habitat.meal(@plan.from) }
  }

  @activity = :idle
  @reserve.eat(meal)
  @reserve.burn(cost)
  @roosted_with = @fat()
  meal
}

pub fn Bird.is_in_view(self) -> Bool { @activity == :busy and @place().exposure > 0 }

pub fn Bird.is_in_the_open(self) -> Bool { @activity == :busy and @place().exposure > near_cover }

pub fn Bird.is_risking_the_hawk(self) -> Bool { @is_in_the_open() and @has_seen_hawk_this_turn }

// What an alarm does to a bird. One in the open flees if the plan that it holds rates that higher
// than staying, and pays for the dash. Any other goes on as it was, and pays nothing.
pub spec fn answers_the_alarm(was: Bird, now: Bird) -> Bool {
  is_exposed = was.activity == :busy and was.place().exposure > near_cover
  fleeing = was.plan.rating_of_fleeing(was.choice, was.fat())
  staying = was.plan.rating_of_staying(was.choice, was.fat())
  now.plan == was.plan
    and now.choice == was.choice
    and if is_exposed and fleeing > staying {
      now.activity == :hiding and now.fat() == was.fat() - dash_cost
    } else {
      now.activity == was.activity
        and now.reserve == was.reserve
        and now.is_risking_the_hawk() == is_exposed
    }
}

// Returns true if the bird flees. A tie stays.
pub fn Bird.see_hawk(edit self) -> Bool {
  claim answers_the_alarm(old self, self)
  claim result == (@activity != old @activity)

  // The alarm runs from its next turn, which at its roost is the first of a day.
  claim @experience.calm_from
    == (if old @activity == :idle { 0 } else { old @plan.from + 1 }) + alarm_turns

  flees = @is_in_the_open()
    and @plan.rating_of_fleeing(@choice, @fat()) > @plan.rating_of_staying(@choice, @fat())

  @experience.see_hawk(@next_turn())
  if flees {
    @activity = :hiding
    @reserve.burn(dash_cost)
  }

  @has_seen_hawk_this_turn = true
  flees
}

// A bird at its roost still holds yesterday's plan, but its next turn is the first of a day.
fn Bird.next_turn(self) -> Int {
  if @activity == :idle { 0 } else { @plan.from + 1 }
}

pub fn Bird.be_caught(edit self) {
  claim @reserve == old @reserve

  @activity = :caught
}

pub fn Bird.shiver(edit self, chill: Chill) {
  require @activity == :idle
  claim @fat() == max(old @fat() - night.watch_cost(chill), 0)
  claim @fat_on_the_map() == old @fat_on_the_map()

  @reserve.burn(night.watch_cost(chill))
}

pub fn Bird.greet_dawn(edit self, edit rng: Rng) {
  claim @reserve == old @reserve and @fat_on_the_map() == old @fat_on_the_map()

  @experience.sleep(edit rng)
}
