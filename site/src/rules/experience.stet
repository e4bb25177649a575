// What one bird has learned of the field. No two birds have had the same luck, so no two plans
// are the same.
import random { Rng }
import ./field { Field, Landmark, SiteId }
import ./habitat { Habitat, PerMille, Turn }
import ./night { Forecast }
import ./outlook { Outlook, Prospect }

// Each search moves a belief this fraction of the way toward what was found.
const memory = 6
pub const alarm_turns = 2
const chance_of_spotting_seed = 0.5

pub type Experience {
  pub readonly prospects: List<Prospect>,
  pub readonly wariness: PerMille,
  pub readonly calm_from: Int = 0,
  // Wariness fades back to this, which is low in a bold bird and high in a timid one.
  pub readonly temperament: PerMille,
}
  // So no plan ever overlooks the spruce, a hedge or a clearing.
  claim every mark: Landmark {
    any prospect in @prospects { prospect.site == :landmark(mark) }
  }

// A bird may be wrong about its luck, but never about what a place is, or how far from cover.
pub spec fn Experience.is_true_to(self, land: Field) -> Bool {
  every prospect in @prospects {
    land.agrees(prospect.site, prospect.habitat, prospect.exposure)
  }
}

table usual_luck(habitat: Habitat) -> PerMille {
  :roost    => 0
  :hedge    => 900
  :clearing => 420
  :seed     => 950
}

// A newcomer has only hunches.
pub fn Experience.new(edit rng: Rng) -> Experience {
  claim every land: Field { result.is_true_to(land) }

  prospects = Landmark.all.map(mark => Prospect {
    site: :landmark(mark),
    habitat: mark.habitat,
    exposure: mark.exposure,
    luck: hunch(mark.habitat, edit rng),
  })

  temperament = rng.between(3, 14)
  Experience { prospects, wariness: temperament, temperament }
}

fn hunch(habitat: Habitat, edit rng: Rng) -> PerMille {
  usual = usual_luck(habitat)
  doubt = min(usual, 1000 - usual) / 3
  usual + rng.between(-doubt, doubt)
}

pub fn Experience.outlook(self, forecast: Forecast) -> Outlook {
  claim result.forecast == forecast and result.prospects == @prospects
  claim result.wariness == @wariness and result.calm_from == @calm_from

  Outlook { forecast, prospects: @prospects, wariness: @wariness, calm_from: @calm_from }
}

// A belief has moved toward what was found, unless it was as good as there already.
pub spec fn has_learned(was: PerMille, now: PerMille, has_found: Bool) -> Bool {
  if has_found { now > was or now == was > 1000 - memory } else { now < was or now == was < memory }
}

pub fn Experience.learn(edit self, site: SiteId, has_found: Bool) {
  claim self == Experience { ..old self, prospects: @prospects }
  claim @prospects.size == old @prospects.size

  // A search teaches a bird about that place alone, and never the opposite of what it found.
  claim every i, was in old @prospects {
    now = @prospects[i]
    now == Prospect { ..was, luck: now.luck }
      and if was.site == site {
        has_learned(was.luck, now.luck, has_found)
      } else {
        now.luck == was.luck
      }
  }

  for edit prospect in @prospects {
    if prospect.site == site {
      prospect.luck += ((if has_found { 1000 } else { 0 }) - prospect.luck) / memory
    }
  }
}

// A bird forgets the piles that are gone, and may spot new ones.
pub fn Experience.look_around(edit self, turn: Turn, land: Field, edit rng: Rng) {
  claim self == Experience { ..old self, prospects: @prospects }
  claim if (old self).is_true_to(land) { @is_true_to(land) }
  claim every prospect in @prospects { land.sites.has(prospect.site) }
  claim every prospect in @prospects {
    if prospect.habitat == :seed { prospect.lasts_until == turn + 1 }
  }

  // It keeps what it has learned of any place that's still there.
  claim every was in old @prospects {
    if land.sites.has(was.site) {
      any now in @prospects { now.site == was.site and now.luck == was.luck }
    }
  }

  @prospects.retain(prospect => land.sites.has(prospect.site))
  for id, site in land.sites {
    if @prospects.any(prospect => prospect.site == id) { continue }
    if rng.chance(chance_of_spotting_seed) {
      luck = usual_luck(site.habitat)
      @prospects.push(Prospect { site: id, habitat: site.habitat, exposure: site.exposure, luck })
    }
  }

  // Others will finish a pile, so a bird never counts on one beyond this turn. If it did, it would
  // doze in the spruce and mean to eat later.
  for edit prospect in @prospects {
    if prospect.habitat == :seed { prospect.lasts_until = turn + 1 }
  }
}

pub fn Experience.see_hawk(edit self, next_turn: Int) {
  claim @calm_from == next_turn + alarm_turns
  claim @prospects == old @prospects

  @wariness = min(@wariness + 5, 80)
  @calm_from = next_turn + alarm_turns
}

// The night's weather changes the field, so yesterday's lessons only count for a third.
pub fn Experience.sleep(edit self, edit rng: Rng) {
  claim @calm_from == 0
  claim every land: Field {
    if (old self).is_true_to(land) { @is_true_to(land) }
  }

  for edit prospect in @prospects {
    prospect.luck = (prospect.luck + 2 * hunch(prospect.habitat, edit rng)) / 3
  }

  @wariness = (@wariness + @temperament) / 2
  @calm_from = 0
}
