// Changing from the endless winter to a spell, and back.
import widgets/dialog
import ../play
import ../rules/spell { SpellNumber }
import ../scene/world { World }

pub fn start_spell(number: SpellNumber) { begin(World.of_spell(number)) }

pub action leave_spell(number: SpellNumber) {
  skip if running

  may_leave = play.world.winter.is_over()
    or await dialog.confirm(
      "Abandon spell {number}?",
      detail: "You'll go back to a fresh endless winter, and this attempt won't count.",
      accept: "Abandon it",
      decline: "Keep going",
      is_destructive: true,
    )

  if may_leave { begin(World(play.endless_seed)) }
}

fn begin(take fresh: World) {
  play.replace_world(fresh)

  // The ending's buttons go with it, and on a phone the field may be out of sight above them.
  Window.focus("spell-button")
  Window.scroll_into_view("stage")
}
