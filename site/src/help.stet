// The keyboard's shortcuts, and the guide to the wardrobe.
import widgets/dialog
import widgets/shortcuts { Command }

import ./art/thumbnails { Lettering, PiecePicture }
import ./changes
import ./game
import ./hand
import ./lineup
import ./pace
import ./rules/wardrobe { Piece, Runner, everyone, names }
import ./tips { advice_on }
import ./watching

type Action =
  | lever
  | pause
  | hurry
  | start_over
  | let_go
  | take_off
  | give(Runner)
  | undo
  | open_guide
  | watch
  | slow
  | back
  | next
  | take_over
  | done

const listed_commands: List<Command<Action>> = [
  Command { id: Action.lever, label: "Pull the lever", keys: "l" },
  Command { id: Action.pause, label: "Pause or play", keys: "p" },
  Command { id: Action.hurry, label: "Full steam", keys: "f" },
  Command { id: Action.start_over, label: "Start over", keys: "r" },
  Command { id: Action.take_off, label: "Put a held piece in the heap", keys: "h" },
  Command { id: Action.let_go, label: "Let go of it", keys: "escape" },
  Command { id: Action.undo, label: "Undo", keys: "u" },
  Command { id: Action.undo, label: "Undo", keys: "mod+z" },
  Command { id: Action.watch, label: "Watch again", keys: "w" },
  Command { id: Action.slow, label: "Slow a replay", keys: "s" },
  Command { id: Action.back, label: "Back a moment", keys: "b" },
  Command { id: Action.next, label: "Next moment", keys: "n" },
  Command { id: Action.take_over, label: "Take over", keys: "t" },
  Command { id: Action.done, label: "Done watching", keys: "d" },
  Command { id: Action.open_guide, label: "Open this guide", keys: "?" },
]

const commands = listed_commands + everyone.map(runner => Command {
  id: Action.give(runner),
  label: names[runner],
  keys: "{runner + 1}",
})

var listener = shortcuts.Listener()
pub var is_open = false

pub fn open() { @is_open = true }

pub fn hear_key(event: KeyEvent) {
  pressed = @listener.press(event, commands) else return
  match pressed {
    :lever => game.pull_lever()
    :pause => pace.toggle_pause()
    :hurry => pace.toggle_hurry()
    :start_over => lineup.start_over()
    :let_go => hand.let_go()
    :take_off => hand.put_in_heap()
    :give(runner) => hand.give_to(runner)
    :undo => changes.undo()
    :open_guide => open()
    :watch => watching.watch_again()
    :slow => pace.toggle_slow()
    :back => watching.jump_back()
    :next => watching.jump_on()
    :take_over => watching.take_over()
    :done => watching.finish()
  }
}

pub view Guide() {
  if @is_open {
    <dialog.Dialog class="guide" aria-label="The wardrobe" on.close={@is_open = false}>
      <header>
        <h2><Lettering words="The wardrobe"/></h2>
        <button on.click={@is_open = false}>"Close"</button>
      </header>
      <p>
        "Get every foot and every inch of rope above the dotted funnels by the time the boat arrives. Tubas, magnets and steam start things off, and the other pieces pass them along."
      </p>
      <ul>
        for piece in Piece.all { <li><PiecePicture piece={piece}/>{advice_on(piece)}</li> }
      </ul>
      <p>"While you’re holding a piece, type a race number to hand it to that runner."</p>
      <p>
        "On a replay’s timeline, the arrow keys move a tenth of a second, or a hair with Shift. Home and End go to its ends."
      </p>
      <shortcuts.Sheet commands={listed_commands}/>
    </dialog.Dialog>
  }
}
