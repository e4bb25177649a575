// Where each pile lies, and which one a handful goes to. The rules' `Field` says which piles there
// are and what each holds, so these functions are given it.
import shading { Vec2 }
import ../rules/field { Field, SiteId }
import ./heap
import ./lens { Lens }

// Two distances in the picture are the same if they differ by less than this, as rounding may.
const tie = 0.001

pub type PilePlaces { places: Map<SiteId, Vec2> }

// Where a handful comes down, and the pile that it joins there, if any.
pub data Destination { place: Vec2, pile: SiteId? }

pub fn PilePlaces.new() -> PilePlaces { PilePlaces { places: Map() } }

// A pile that has been eaten or taken back keeps its place until the next one is added. That does
// no harm, since only the field's piles are ever looked up and no id is used twice.
pub fn PilePlaces.add(edit self, id: SiteId, place: Vec2, land: Field) {
  @places.retain((other, _) => land.sites.has(other))
  @places[id] = place
}

pub fn PilePlaces.of(self, id: SiteId) -> Vec2 {
  @places.get(id) else panic("every pile is put somewhere when it's scattered")
}

pub fn PilePlaces.destination(self, aim: Vec2, lens: Lens, land: Field) -> Destination {
  // The aim comes first, since a pile's reach may go past where a new one could lie.
  if @nearest(aim, lens, land) is some(id) { return Destination { place: aim, pile: id } }

  // A handful that comes down somewhere else, as from the sky or the spruce, may find a pile there.
  place = heap.landing(aim, lens)
  Destination { place, pile: @nearest(place, lens, land) }
}

pub fn PilePlaces.reaches(self, id: SiteId, aim: Vec2, lens: Lens, land: Field) -> Bool {
  id is :pile(_) and heap.reaches(@of(id), land.sites[id].stock, aim, lens)
}

// Of the piles that reach this place, the one whose middle is nearest in the picture. They come in
// order of age, so a tie goes to the older.
fn PilePlaces.nearest(self, place: Vec2, lens: Lens, land: Field) -> SiteId? {
  claim (result is none) == every id, _ in land.sites { not @reaches(id, place, lens, land) }
  claim if result is some(id) { land.sites.has(id) and @reaches(id, place, lens, land) }

  var nearest: SiteId? = none, least: F32 = 0
  for id, _ in land.sites {
    if not @reaches(id, place, lens, land) { continue }
    distance = (lens.project(@of(id)) - lens.project(place)).length()
    if nearest is none or distance < least - tie { (nearest, least) = (id, distance) }
  }

  nearest
}
