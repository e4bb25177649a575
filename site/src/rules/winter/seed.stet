// Scattering a handful, and taking it back.
part of winter

// Seed can't be scattered once a spell has ended.
pub data SpellIsOver {}

// A handful makes a new pile at this exposure, or tops up one that's there.
pub type Landing = new_pile(Exposure) | top_up(SiteId)

// Returns the pile that the handful landed on.
pub fn Winter.scatter(edit self, landing: Landing) -> SiteId {
  claim if succeeds {
    match landing {
      :new_pile(exposure) => @field.sites.get(result)?.exposure == exposure
      :top_up(id) => result == id
    }
  }

  claim if succeeds { @last_handful == result and @can_take_back() }

  if @is_over() { fail SpellIsOver {} }
  if @sack == 0 { fail Refusal.empty_sack }
  pile = match landing {
    :new_pile(exposure) => @field.add_pile(exposure)
    :top_up(id) => {
      @field.top_up(id)
      id
    }
  }

  @today.handfuls += 1
  if edit @sack is some(handfuls) { handfuls -= 1 }
  @last_handful = pile
  pile
}

// What the birds have eaten can't come back, so the pile must still have a whole handful.
pub fn Winter.can_take_back(self) -> Bool {
  claim result == (@last_handful is some(pile) and pile is :pile(_) and @field.stock(pile) >= 20)

  @last_handful is some(pile) and @field.has_a_handful_in(pile)
}

pub fn Winter.take_back(edit self) {
  proved require @can_take_back()

  // Its pile is 20 meals smaller, and nothing happens to any other place, or to any bird.
  claim every id: SiteId {
    if id == old @last_handful {
      @field.stock(id) == (old @field).stock(id) - 20
    } else {
      @field.sites.get(id) == (old @field).sites.get(id)
    }
  }

  claim @birds == old @birds
  claim @today == Report { ..old @today, handfuls: old @today.handfuls - 1 }
  claim if old @sack is some(handfuls) { @sack == handfuls + 1 }
  claim @last_handful is none

  pile = @last_handful.take() else panic("there's a handful to take back")
  @field.take_back(pile)
  @today.handfuls -= 1
  if edit @sack is some(handfuls) { handfuls += 1 }
}
