// What the page says when a spell has ended.
import ../play
import ../play/winters
import ../rules/clock { flock_size }
import ../rules/ending { Ending }
import ./diary { Diary }

pub view Epilogue(end: Ending) {
  task come_into_sight { Window.scroll_to("epilogue") }

  <section id="epilogue" class="epilogue stack" aria-label="The end of the spell">
    // The focus doesn't go to a button, since the viewer may still be pressing Enter for seed.
    <h2 tabindex="-1" autofocus>"Spell {end.number} is over"</h2>
    <dl>
      <div class="through"><dt>"Came through"</dt><dd>"{end.through} of {flock_size}"</dd></div>
      <div><dt>"Caught"</dt><dd>{end.caught}</dd></div>
      <div><dt>"Starved"</dt><dd>{end.starved}</dd></div>
      <div><dt>"Handfuls left"</dt><dd>{end.handfuls}</dd></div>
      if play.bests.through.get(end.number) is some(best) {
        <div><dt>"Your best"</dt><dd>{best}</dd></div>
      }
    </dl>
    <div class="row">
      <button class="primary" on.click={winters.start_spell(end.number)}>
        "Try spell {end.number} again"
      </button>
      <button on.click={winters.start_spell(end.number + 1)}>"Start spell {end.number + 1}"</button>
      <button on.click={winters.leave_spell(end.number)}>"Endless winter"</button>
    </div>
    <Diary lines={play.world.winter.journal.lines}/>
  </section>
}
