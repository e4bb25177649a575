// The bar of things that the viewer can do.
import icons { Icon }
import ../play
import ../play/timekeeper { Pace }
import ../play/winters
import ../rules/night
import ./words

pub view Controls() {
  live forecast = play.world.winter.forecast
  live spell_number = play.world.winter.spell?.number

  <div class="controls row">
    <button id="scatter-button" disabled={play.end is not none} on.click={play.scatter_anywhere()}>
      <Icon name={icons.wheat} class="wide-only"/>"Scatter seed"
    </button>
    <button disabled={not play.world.winter.can_take_back()} on.click={play.take_back()}>
      <Icon name={icons.undo_2} class="wide-only"/>"Take it back"
    </button>
    <button disabled={not play.world.can_send_hawk()} on.click={play.send_hawk()}>
      <Icon name={icons.feather} class="wide-only"/>"Send a hawk"
    </button>
    <label class="forecast">
      <span>
        "Forecast {words.temperature(@forecast)} · target {words.grams(night.target(@forecast))}"
      </span>
      <input
        type="range"
        aria-label="Forecast chill"
        aria-valuetext={words.temperature(@forecast)}
        min="0"
        max={night.coldest_forecast}
        value={@forecast}
        disabled={@spell_number is not none}
        on.input={play.set_forecast(value)}
      />
    </label>
    <div class="segmented" role="group" aria-label="Pace">
      for pace in Pace.all {
        <button
          aria-pressed={timekeeper.pace == pace}
          disabled={play.end is not none}
          on.click={timekeeper.set_pace(pace)}
        >
          {pace.label}
        </button>
      }
    </div>
    // It's one button either way, so that it keeps the focus.
    <button
      id="spell-button"
      on.click={
        if @spell_number is some(number) {
          winters.leave_spell(number)
        } else {
          winters.start_spell(1)
        }
      }
    >
      <Icon name={icons.snowflake} class="wide-only"/>
      if @spell_number is none { "Start a cold spell" } else { "Leave the spell" }
    </button>
  </div>
}
