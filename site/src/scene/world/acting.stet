// The birds' figures act out what the rules decide.
part of world

fn World.act_out(edit self, event: Event) {
  match event {
    :chose(seat) => @send(seat, @errand_of(seat))
    :retired(seat) => @send(seat, :sit(ground.perch(seat)))
    :fled(seat) => @flee(seat, @cover_for(seat))
    :starved(seat) => @send(seat, :die)
    :arrived(seat, arrival) => {
      @arrivals[seat] = arrival
      beyond_the_edge = Spot { place: vec2(-8, between(10, 60, edit @rng)), lift: vec2(0, 20) }
      @figures[seat] = Figure(beyond_the_edge, @winter.birds[seat].fat())
    }
    :dawned(report) => {
      @tracks.clear()
      @arrivals.clear()
      @news.push(:dawned(report))
    }
    :ate(seat, meal) => @burst(:crumb, @figures[seat].spot().raised(2), meal / 3)
  }
}

fn World.move_bird(edit self, seat: Seat, seconds: F32) {
  ended = @figures[seat].step(seconds, @winter.birds[seat].fat(), edit @rng) else return
  if ended.gait == :hopping {
    openness = smoothstep(5, 60, F32(@winter.birds[seat].place().exposure))
    @tracks.push(Track { from: ended.from.place, to: ended.to.place, heat: openness * @phase() })
  }
}

fn World.send(edit self, seat: Seat, errand: Errand) { @figures[seat].send(errand, edit @rng) }

fn World.cover_for(self, seat: Seat) -> Cover { ground.cover_near(@figures[seat].spot().place) }

fn World.flee(edit self, seat: Seat, cover: Cover) {
  sideways = between(-4, 4, edit @rng)
  height = between(0.5, 4, edit @rng)
  @send(seat, :sit(Spot { place: cover.place, lift: vec2(sideways, height) }))
}

fn World.errand_of(self, seat: Seat) -> Errand {
  match @winter.birds[seat].place().site {
    :landmark(mark) if mark.habitat == :hedge => :glean(ground.plot(mark))
    :landmark(mark) if mark.habitat == :clearing => :forage(ground.plot(mark))
    :landmark(_) => :sit(ground.perch(seat))
    :pile(number) => @errand_at(@pile_places.of(:pile(number)), seat)
  }
}

fn World.errand_at(self, pile: Vec2, seat: Seat) -> Errand {
  var taken = List<Vec2>()
  for other, bird in @figures {
    if other != seat and bird.errand is :feed(_, stand) { taken.push(stand) }
  }

  piles = @piles().map(((place, _)) => place)
  :feed(pile, rings.free_place(pile, @figures[seat].spot().place, piles, taken))
}

fn World.burst(edit self, kind: specks.Kind, spot: Spot, count: Size) {
  @specks.append(specks.burst(kind, spot, count, edit @rng))
}
