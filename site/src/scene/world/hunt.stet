// The hunt: when a hawk comes, which bird it stoops at, and how that ends.
part of world

pub fn World.can_send_hawk(self) -> Bool {
  @hawk is none and not @winter.is_night() and not @winter.is_over()
}

pub fn World.send_hawk(edit self) {
  if not @can_send_hawk() { return }
  @hawk = Hawk(edit @rng)
  @winter.count_hawk()
  @until_wild_hawk = between(50, 130, edit @rng)
}

fn World.hunt(edit self, seconds: F32) {
  if @can_send_hawk() { @until_wild_hawk -= seconds }
  if @until_wild_hawk <= 0 { @send_hawk() }
  var hunter = @hawk.take() else return
  match hunter.stage {
    :searching => {
      hunter.soar(0, seconds)
      if hunter.seconds > 1.4 { hunter.stage = @pick_quarry(hunter) }
    }
    :stooping(seat) => if hunter.dive(@figures[seat].spot(), seconds) < 20 {
      hunter.stage = @strike(seat)
    }
    :seizing(seat) => if hunter.dive(@figures[seat].spot(), seconds) < 2 {
      @burst(:feather, hunter.spot, 22)
      hunter.stage = :leaving(seat)
    }
    :missing(spot) => if hunter.dive(spot, seconds) == 0 {
      @burst(:powder, spot, 50)
      hunter.stage = :leaving(none)
    }
    :leaving(prey) => {
      hunter.soar(0.4, seconds)
      if prey is some(seat) { @figures[seat].be_carried(hunter.spot) }
    }
  }

  if not hunter.is_gone() { @hawk = hunter }
}

// The hawk likes a bird that's far from cover, and somewhat ahead of it.
fn World.pick_quarry(edit self, hunter: Hawk) -> hawk.Stage {
  ahead = hunter.spot.place + vec2(hunter.heading.x * 50, 0)
  quarry = clock.seats.filter(seat => @winter.birds[seat].is_in_view()).max_by(seat => {
    detour = (@figures[seat].spot().place - ahead).length().to_int_clamped()
    @winter.birds[seat].place().exposure - detour / 2
  })

  if quarry is some(seat) { return :stooping(seat) }
  @raise_alarm()
  :leaving(none)
}

fn World.strike(edit self, seat: Seat) -> hawk.Stage {
  // The hawk gets one throw of the dice, before the alarm has put its quarry out of reach.
  claim Winter.stoop_at.calls.size == 1
  claim before Winter.stoop_at(_, aimed_at) { aimed_at == seat }
  claim before Winter.raise_alarm(_) { Winter.stoop_at called }

  is_caught = @winter.stoop_at(seat)
  @raise_alarm()
  quarry = @winter.birds[seat]
  if not is_caught {
    if quarry.is_alive() { @news.push(:escaped(quarry.name)) }
    if quarry.is_risking_the_hawk() { @figures[seat].dodge() }
    return :missing(Spot { place: @figures[seat].spot().place })
  }

  @news.push(:caught(quarry.name, quarry.fat()))
  cover = @cover_for(seat)
  if spruce.allows_last_dash(cover) { @flee(seat, cover) }
  :seizing(seat)
}

fn World.raise_alarm(edit self) {
  for event in @winter.raise_alarm() { @act_out(event) }
}
