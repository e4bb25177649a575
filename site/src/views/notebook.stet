// What the followed bird is thinking, and how the rest of the flock is doing.
import ../play
import ../rules/bird { Bird }
import ../rules/habitat { Habitat }
import ../rules/night
import ./chart { Chart }
import ./words

fn doing(member: Bird) -> Text {
  if member.cause_of_death() is some(cause) { return words.mourn_undated(cause) }
  if member.activity == :hiding { return "Hiding from the hawk." }
  if member.activity == :idle { return "Roosting." }

  place = if member.place().site is :landmark(mark) { mark.title } else { "Your seed" }
  (risk, odds) = if member.is_risking_the_hawk() {
    (", risking the hawk", member.plan.rating_of_staying(member.choice, member.fat()))
  } else {
    ("", member.plan.odds(member.plan.from, member.fat()))
  }

  "{place}{risk}. Rates its odds of dawn at {odds * 100 / night.certain}%."
}

pub view Notebook() {
  live member = play.world.winter.birds[play.followed]
  live current = @member.plan

  <section class="notebook stack">
    <h2>"{@member.name} · {words.grams(@member.fat())} of fat"</h2>
    if play.arrival is some(arrival) { <p class="arrival">"{words.introduce(arrival)}"</p> }
    <p class="doing">
      match play.world.winter.loss_of(play.followed) {
        some((day, loss)) => "{words.mourn(day, loss)}"
        none => "{doing(@member)}"
      }
    </p>
    <Chart current={@current} reserves={@member.fat_on_the_map()}/>
    <small class="row legend">
      for kind in Habitat.all { <span class="kind-{kind.name}">{kind.name}</span> }
    </small>
    <small class="muted">
      "Where its plan would send it, at each hour and with each amount of fat. "
      "Past hours leave out seed and alarms."
    </small>
  </section>
}

// Each bird's bar fills as it nears what it needs.
pub view Flock() {
  <div class="flock" role="group" aria-label="Follow a bird">
    for seat, member in play.world.winter.birds key seat {
      bar = play.world.winter.bar(seat)
      <button
        class="plain"
        class.lost={not member.is_alive()}
        aria-pressed={seat == play.followed}
        on.click={play.follow(seat)}
      >
        {member.name}
        <span
          class.enough={bar.is_gold()}
          style.width="{min(100 * bar.fat / bar.need, 100)}%"
        ></span>
      </button>
    }
  </div>
}
