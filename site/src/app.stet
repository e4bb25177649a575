// The page: the field on a canvas, and the words and controls around it.
import browser
import gpu
import graphics
import widgets/dialog
import widgets/toasts
import ./paint/painter { Painter }
import ./play
import ./play/keyboard
import ./play/messages
import ./play/pointer
import ./rules/clock
import ./views/almanac { Almanac }
import ./views/controls { Controls }
import ./views/diary { Diary }
import ./views/epilogue { Epilogue }
import ./views/notebook { Flock, Notebook }

// Each message comes from an action that's stopped when a winter begins, and goes with it.
claim never uses toasts.show
claim never uses toasts.show_with_button except [messages.tell, messages.explain]

var screen: HTMLCanvasElement? = none
var has_gpu: Bool? = none

// A browser may take its GPU away, as after a long sleep, and then have none for a while.
task find_gpu {
  loop {
    @has_gpu = await gpu.start()
    if @has_gpu == true {
      await gpu.lost()
      @has_gpu = none
    }

    await sleep(2s)
  }
}

task draw {
  run while @has_gpu == true and @screen is some(canvas)

  painter = Painter()
  loop {
    _ = await Window.next_frame()
    graphics.resize_to_display(canvas)
    painter.draw(play.world, play.followed, canvas)
  }
}

view Page() {
  <main class="dark">
    <div class="stage" id="stage">
      <div class="field">
        <canvas
          role="button"
          tabindex="0"
          aria-label="A snowy field with an old spruce, three hedges and three clearings, where a flock of small birds feeds. The arrow keys aim, and Enter scatters seed."
          on.mount={@screen = element}
          on.pointerdown={pointer.begin_press(event)}
          on.pointermove={pointer.watch_for_drag(event)}
          on.pointercancel={pointer.cancel_press()}
          on.click={pointer.click(event)}
          on.keydown={keyboard.handle_key(event)}
        ></canvas>
        <div class="aim" style.left="{keyboard.aim.left}%" style.top="{keyboard.aim.top}%"></div>
        <p class="clock">
          "Day {play.world.winter.today.day} · {clock.label(play.world.winter.tick)}"
        </p>
        if @has_gpu == false {
          <p class="no-gpu">"This page needs WebGPU to draw the field."</p>
        }
      </div>
      if play.world.winter.spell is some(cold) and play.world.winter.sack is some(handfuls) {
        <Almanac cold={cold} handfuls={handfuls}/>
      }
      <Controls/>
    </div>
    if play.end is some(end) { <Epilogue end={end}/> }
    <aside class="stack">
      <hgroup>
        <h1>"Fat Enough by Dusk"</h1>
        <p class="muted">"Too lean, and the night takes you. Too fat, and the hawk does."</p>
      </hgroup>
      <Notebook/>
      <Flock/>
      <small class="muted">
        "Touch the snow to scatter seed, or Tab to it and use the arrows and Enter. "
        "Blue tracks are careful, and orange ones are late gambles."
      </small>
      if play.end is none { <Diary lines={play.world.winter.journal.lines}/> }
    </aside>
    <toasts.ToastList/>
    <dialog.ConfirmDialog/>
  </main>
}
