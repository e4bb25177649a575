// The strip under the field that has a spell's forecasts and its sack.
import icons { Icon }
import ../play
import ../rules/night
import ../rules/spell { Spell }
import ./words

pub view Almanac(cold: Spell, handfuls: Int) {
  live tonight: Int? = if play.world.winter.is_over() { none } else { play.world.winter.today.day }

  <section class="almanac" aria-label="Spell {cold.number}">
    <h2>"Spell {cold.number}"</h2>
    <ol aria-label="Forecasts">
      for i, weather in cold.days key i {
        is_tonight = @tonight == i + 1
        <li aria-current={is_tonight}>
          <small>
            if is_tonight { "Tonight" } else { "Day {i + 1}" }
          </small>
          <b>{words.temperature(weather.forecast)}</b>
          <small class="wide-only">{words.grams(night.target(weather.forecast))}</small>
        </li>
      }
    </ol>
    <p class="living">
      <Icon name={icons.bird}/>{play.world.winter.living().with_noun("bird", "birds")}
    </p>
    <p class="sack" role="status">
      <Icon name={icons.wheat}/>"{handfuls.with_noun("handful", "handfuls")} left"
    </p>
  </section>
}
