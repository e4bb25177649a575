// The messages that come and go over the field. Only a toast that has a button goes when its action
// is stopped, so each has an OK. Where they lie is in style.css, under "Messages".
import widgets/toasts
import ../rules/field { Refusal }
import ../scene/world { News }
import ../views/words

const time_shown = 5s

pub action tell(news: News) {
  overlap if running

  _ = await toasts.show_with_button(words.tell(news), "OK", duration: time_shown)
}

// Each of these puts the last one away, so they never stack up.
pub action explain(refusal: Refusal) {
  restart if running

  _ = await toasts.show_with_button(
    words.explain(refusal),
    "OK",
    kind: :warning,
    duration: time_shown,
  )
}

pub fn withdraw_refusal() { explain.stop() }

pub fn withdraw_all() {
  tell.stop()
  explain.stop()
}
