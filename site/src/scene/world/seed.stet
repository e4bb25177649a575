// The viewer's seed: scattering a handful, and taking it back.
part of world

const grains_thrown = 30

// `lens` is that of the picture as the viewer sees it.
pub fn World.scatter(edit self, aim: Vec2, lens: Lens) {
  // A handful all lands, or it's refused and nothing changes, down to the grain in the air.
  claim if succeeds {
    @winter.field.meals() == (old @winter.field).meals() + handful
      and @winter.today.handfuls == old @winter.today.handfuls + 1
      and if (old @winter).sack is some(handfuls) { @winter.sack == handfuls - 1 }
  }

  claim if succeeds { @winter.can_take_back() }

  // An empty sack refuses ahead of the snow's limits, and only an empty one says that it's empty.
  claim (fails Refusal.empty_sack) == ((old @winter).sack == 0 and not (old @winter).is_over())

  claim if fails { identical(self, old self) }

  // A handful that's aimed within a pile's reach never makes a new one.
  spec land = old @winter.field
  claim if any id, _ in land.sites { (old @pile_places).reaches(id, aim, lens, land) } {
    every id, _ in @winter.field.sites { land.sites.has(id) }
  }

  Destination { place, pile } = @pile_places.destination(aim, lens, @winter.field)
  if pile is some(id) {
    _ = @winter.scatter(:top_up(id))
  } else {
    id = @winter.scatter(:new_pile(ground.exposure_at(place)))
    @pile_places.add(id, place, @winter.field)
  }

  @burst(:grain, Spot { place }.raised(6), grains_thrown)
}

pub fn World.take_back(edit self) {
  // A whole handful comes back, just once, or there's none to take and nothing changes.
  claim if (old @winter).can_take_back() {
    @winter.field.meals() == (old @winter.field).meals() - handful
      and @winter.today.handfuls == old @winter.today.handfuls - 1
      and if (old @winter).sack is some(handfuls) { @winter.sack == handfuls + 1 }
  } else {
    identical(self, old self)
  }

  claim not @winter.can_take_back()

  if not @winter.can_take_back() { return }
  @winter.take_back()

  // While the page is paused, its grain would hang over bare snow.
  specks.recall(edit @specks, :grain, grains_thrown)
}

// A place for a handful that isn't aimed.
pub fn World.anywhere(edit self) -> Vec2 {
  Plot { center: ground.size / 2, reach: ground.size / 3 }.somewhere_inside(edit @rng)
}

// Each pile's place, and how many meals it has left.
pub fn World.piles(self) -> List<(Vec2, Int)> {
  @winter.field.sites
    .filter((id, _) => id is :pile(_))
    .map((id, site) => (@pile_places.of(id), Int(site.stock)))
}
