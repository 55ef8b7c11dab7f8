// The kinds of bread that there are to bake, and which of them this baker has made.
import icons { Icon }
import json { Json }
import storage
import widgets/dialog
import ../game
import ../presses/behind_menu
import ../rules/verdict { Verdict }
import ./verdicts

data Progress { names: List<Text> = [] }
Progress is Json

pub var is_open = false

live progress = storage.slot("baked", Progress {})
live baked = Verdict.all.filter(kind => @progress.value.names.has(kind.name))
live served = game.report.verdict

pub view Menu() {
  task tick_off {
    restart on @served

    kind = @served else return
    @progress.change(it => if not it.names.has(kind.name) { it.names.push(kind.name) })
  }

  <button class="ghost small" on.click={@is_open = true}>
    <Icon name={icons.book_open}/>"Menu {@baked.size}/{Verdict.all.size}"
  </button>
  if @is_open {
    <dialog.Dialog
      aria-label="The menu"
      on.close={@is_open = false}
      on.pointerdown={behind_menu.note_menu_press(event)}
    >
      <h2>"The menu"</h2>
      <p>
        "One ball of dough can end in {Verdict.all.size} ways. Can you bake them all? "
        "The recipes assume a clean slap."
      </p>
      <ul class="breads">
        for kind in Verdict.all { <Bread kind={kind} is_baked={@baked.has(kind)}/> }
      </ul>
      <footer>
        <button class="primary" on.click={@is_open = false}>"Back to the kitchen"</button>
      </footer>
    </dialog.Dialog>
  }
}

view Bread(kind: Verdict, is_baked: Bool) {
  <li class.baked={is_baked}>
    <Icon name={if is_baked { icons.circle_check } else { icons.circle_dashed }}/>
    <div>
      <b>{verdicts.title(kind)}</b>
      if is_baked { <span class="sr-only">", baked"</span> }
      <small>{verdicts.recipe(kind)}</small>
    </div>
  </li>
}
