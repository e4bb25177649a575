// The food that's really out there, which no bird can see until it looks.
import random { Rng }
import ./habitat { Exposure, Habitat, PerMille }

pub const handful = 20
const largest_pile = 3 * handful

// Every pile makes every plan slower to work out, so the oldest drifts over when there are more.
pub const max_piles = 8

pub table Landmark | title: Str       | habitat: Habitat | exposure: Exposure {
  spruce           | "Old spruce"     | :roost           | 0
  holly            | "Holly hedge"    | :hedge           | 3
  hawthorn         | "Hawthorn hedge" | :hedge           | 4
  bramble          | "Bramble hedge"  | :hedge           | 4
  thistles         | "Thistle patch"  | :clearing        | 75
  stubble          | "Open stubble"   | :clearing        | 100
  teasels          | "Teasel bank"    | :clearing        | 80
}

pub type SiteId = landmark(Landmark) | pile(Int)

// A pile's `stock` is its number of meals. Anywhere else, it's how many searches in a thousand
// find one.
pub data Site { habitat: Habitat, exposure: Exposure, stock: PerMille = 0 }

pub type Field { pub readonly sites: Map<SiteId, Site>, piles_made: Int = 0 }

pub fn Field.new(edit rng: Rng) -> Field {
  var field = Field {
    sites: Map.of(
      Landmark.all,
      mark => (SiteId.landmark(mark), Site { habitat: mark.habitat, exposure: mark.exposure }),
    ),
  }

  field.renew(edit rng)
  field
}

// Hedges are the same every morning. The night's wind may have swept a clearing bare of snow, or
// buried it.
pub fn Field.renew(edit self, edit rng: Rng) {
  for _, edit site in @sites {
    match site.habitat {
      :hedge => site.stock = 1000
      :clearing => site.stock = rng.between(200, 750)
      :roost | :seed => {}
    }
  }
}

// Says whether a turn's search finds a meal. Each one that's found leaves less for the next bird.
pub fn Field.search(edit self, id: SiteId, edit rng: Rng) -> Bool {
  edit site = @sites.get(id) else return false
  if site.habitat == :seed {
    site.stock -= 1
    if site.stock == 0 { @remove(id) }
    return true
  }

  if rng.below(1000) >= site.stock { return false }
  site.stock = max(site.stock - (if site.habitat == :hedge { 4 } else { 2 }), 0)
  true
}

pub fn Field.add_pile(edit self, exposure: Exposure) -> SiteId {
  piles = @sites.keys().filter(id => id is :pile(_))
  if piles.size >= max_piles { @remove(piles[0]) }
  @piles_made += 1
  @sites[:pile(@piles_made)] = Site { habitat: :seed, exposure, stock: handful }
  :pile(@piles_made)
}

pub fn Field.top_up(edit self, id: SiteId) {
  if edit @sites.get(id) is some(site) and site.habitat == :seed {
    site.stock = min(site.stock + handful, largest_pile)
  }
}

// This keeps the piles in order of age.
fn Field.remove(edit self, id: SiteId) { @sites.retain((other, _) => other != id) }
