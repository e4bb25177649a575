// The food that's really out there, which no bird can see until it looks.
import random { Rng }
import ./habitat { Exposure, Habitat, PerMille }

pub const handful = 20
pub const largest_pile = 3 * handful

// Every pile makes every plan slower to work out.
pub const max_piles = 8

// The limit that a handful would have passed.
pub type Refusal = empty_sack | too_many_piles | pile_too_large

pub table Landmark | title: Str       | habitat: Habitat | exposure: Exposure {
  spruce           | "Old spruce"     | :roost           | 0
  holly            | "Holly hedge"    | :hedge           | 3
  hawthorn         | "Hawthorn hedge" | :hedge           | 4
  bramble          | "Bramble hedge"  | :hedge           | 4
  thistles         | "Thistle patch"  | :clearing        | 75
  stubble          | "Open stubble"   | :clearing        | 100
  teasels          | "Teasel bank"    | :clearing        | 80
}

pub type SiteId = landmark(Landmark) | pile(Int)

// A pile's `stock` is its number of meals. Anywhere else, it's how many searches in a thousand
// find one.
pub data Site { habitat: Habitat, exposure: Exposure, stock: PerMille = 0 }

// How rich each clearing is at sunrise. The night's wind may have swept one bare of snow, or buried
// it.
pub data Clearings { thistles: Richness, stubble: Richness, teasels: Richness }
pub type Richness = Int where 200 <= it <= 750

pub fn Clearings.new(edit rng: Rng) -> Clearings {
  Clearings {
    thistles: rng.between(200, 750),
    stubble: rng.between(200, 750),
    teasels: rng.between(200, 750),
  }
}

pub type Field { pub readonly sites: Map<SiteId, Site>, piles_made: Int = 0 }
  claim every mark: Landmark { @sites.has(:landmark(mark)) }
  claim every id, site in @sites {
    match id {
      :landmark(mark) => site.habitat == mark.habitat and site.exposure == mark.exposure
      :pile(number) =>
        site.habitat == :seed and 0 < site.stock <= largest_pile and number <= @piles_made
    }
  }
  claim @sites.keys().count(id => id is :pile(_)) <= max_piles
  // No place ever changes its kind or its exposure, and a pile's number is never used again.
  claim every method {
    every id: SiteId {
      every kind: Habitat {
        every exposure: Exposure {
          if (old self).agrees(id, kind, exposure) { @agrees(id, kind, exposure) }
        }
      }
    }
  }
  // Only a search or the viewer's own hand takes seed away, whatever methods are added later.
  claim every method except [search, take_back] {
    every number: Int { @stock(:pile(number)) >= (old self).stock(:pile(number)) }
  }

// The place is of this kind and this exposure, or else it's a pile that has gone.
pub spec fn Field.agrees(self, id: SiteId, kind: Habitat, exposure: Exposure) -> Bool {
  match @sites.get(id) {
    some(site) => site.habitat == kind and site.exposure == exposure
    none => id is :pile(number) and number <= @piles_made
  }
}

// The hedges are full, and each clearing has a meal for 20 to 75 searches in a hundred.
pub spec fn Field.is_fresh(self) -> Bool {
  every _, site in @sites {
    match site.habitat {
      :hedge => site.stock == 1000
      :clearing => 200 <= site.stock <= 750
      :roost | :seed => true
    }
  }
}

pub spec fn Field.is_as_rich_as(self, clearings: Clearings) -> Bool {
  @stock(:landmark(:thistles)) == clearings.thistles
    and @stock(:landmark(:stubble)) == clearings.stubble
    and @stock(:landmark(:teasels)) == clearings.teasels
}

// The meals that are left in a pile, or the luck of a search anywhere else.
pub spec fn Field.stock(self, id: SiteId) -> Int { @sites.get(id)?.stock else 0 }

// All of the seed that's on the snow.
pub spec fn Field.meals(self) -> Int {
  @sites.values().sum(site => if site.habitat == :seed { site.stock } else { 0 })
}

pub fn Field.new(clearings: Clearings) -> Field {
  claim result.is_fresh() and result.is_as_rich_as(clearings) and result.meals() == 0

  var field = Field {
    sites: Map.of(
      Landmark.all,
      mark => (SiteId.landmark(mark), Site { habitat: mark.habitat, exposure: mark.exposure }),
    ),
  }

  field.renew(clearings)
  field
}

// Hedges are the same every morning.
pub fn Field.renew(edit self, clearings: Clearings) {
  claim @is_fresh() and @is_as_rich_as(clearings) and @meals() == old @meals()
  claim every number: Int { @sites.get(:pile(number)) == (old @sites).get(:pile(number)) }

  for id, edit site in @sites {
    match id {
      :landmark(:holly | :hawthorn | :bramble) => site.stock = 1000
      :landmark(:thistles) => site.stock = clearings.thistles
      :landmark(:stubble) => site.stock = clearings.stubble
      :landmark(:teasels) => site.stock = clearings.teasels
      :landmark(:spruce) | :pile(_) => {}
    }
  }
}

// Says whether a turn's search finds a meal. Each one that's found leaves less for the next bird.
pub fn Field.search(edit self, id: SiteId, edit rng: Rng) -> Bool {
  claim if result { @stock(id) < old @stock(id) } else { @stock(id) == old @stock(id) }
  claim if id is :pile(_) {
    result == (old @stock(id) > 0) and @stock(id) == max(old @stock(id) - 1, 0)
  }

  claim @meals() == old @meals() - Int(result and id is :pile(_))
  claim every other: SiteId { other == id or @sites.get(other) == (old @sites).get(other) }

  edit site = @sites.get(id) else return false
  if site.habitat == :seed {
    site.stock -= 1
    if site.stock == 0 { remove(edit @sites, id) }
    return true
  }

  if rng.below(1000) >= site.stock { return false }
  site.stock = max(site.stock - (if site.habitat == :hedge { 4 } else { 2 }), 0)
  true
}

pub fn Field.add_pile(edit self, exposure: Exposure) -> SiteId {
  claim fails == ((old @sites).keys().count(id => id is :pile(_)) == max_piles)
  claim if fails { identical(self, old self) } else { @meals() == old @meals() + handful }
  claim if succeeds {
    not (old @sites).has(result)
      and @sites.get(result) == Site { habitat: :seed, exposure, stock: handful }
  }

  if @sites.keys().count(id => id is :pile(_)) >= max_piles { fail Refusal.too_many_piles }
  @piles_made += 1
  @sites[:pile(@piles_made)] = Site { habitat: :seed, exposure, stock: handful }
  :pile(@piles_made)
}

pub fn Field.top_up(edit self, id: SiteId) {
  require id is :pile(_) and @sites.has(id)
  claim fails == (old @stock(id) + handful > largest_pile)
  claim if fails { identical(self, old self) } else { @meals() == old @meals() + handful }
  claim if succeeds { @stock(id) == old @stock(id) + handful }

  if @sites[id].stock + handful > largest_pile { fail Refusal.pile_too_large }
  @sites[id].stock += handful
}

pub fn Field.has_a_handful_in(self, id: SiteId) -> Bool {
  id is :pile(_) and @sites.get(id) is some(site) and site.stock >= handful
}

// A pile that's left with nothing is gone, as when the birds have finished it.
pub fn Field.take_back(edit self, id: SiteId) {
  proved require @has_a_handful_in(id)
  claim @stock(id) == old @stock(id) - handful and @meals() == old @meals() - handful
  claim @sites.has(id) == (old @stock(id) > handful)
  claim every other: SiteId { other == id or @sites.get(other) == (old @sites).get(other) }

  @sites[id].stock -= handful

  // This gives the prover the new total before an empty pile is removed. Without it, the claim on
  // `meals` is only proved by the long search.
  prove @sites.values().sum(site => if site.habitat == :seed { site.stock } else { 0 })
    == old @meals() - handful

  if @sites[id].stock == 0 { remove(edit @sites, id) }
}

// This keeps the piles in order of age.
fn remove(edit sites: Map<SiteId, Site>, id: SiteId) { sites.retain((other, _) => other != id) }
