// Runners Strung Like Bunting. The rules are in rules/, and the drawings are in art/.
import widgets/toasts

import ./art/thumbnails { Lettering }
import ./changes
import ./controls { Controls }
import ./deck { Deck }
import ./dressing
import ./game
import ./help
import ./lineup
import ./pennants
import ./pointing
import ./presses
import ./program { Program }
import ./sharing
import ./sound
import ./stage { Stage }
import ./tips { Tips }

// Pennants come only from the tick of a live crossing, whatever else is added to the page.
claim never uses pennants.award except [game.play_tick]

view Page() {
  <main
    class="light"
    on.keydown={help.hear_key(event)}
    on.pointerup={presses.hear_pointer_up(event)}
  >
    <div id={pointing.id_of(:picture)} class="stage">
      <Stage/>
      <hgroup
        class="title"
        class.compact={lineup.heat != :tug}
        class.faded={game.phase != :dressing}
      >
        <h1><Lettering words="Runners strung "/><Lettering words="like bunting"/></h1>
        <p>"Dress the team, pull the lever, and arch them over the steamboat."</p>
      </hgroup>
    </div>
    if game.phase is :watching(replay) { <Deck replay={replay}/> }
    <div class="panel">
      <Program/>
      <dressing.Heap/>
      <dressing.TeamSheet/>
      <dressing.Hint/>
      <Controls/>
      <footer>
        <button class="link" on.click={help.open()}>"Guide"</button>
        <button class="link" disabled={game.phase != :dressing} on.click={lineup.undress()}>
          "Undress all"
        </button>
        <button class="link" disabled={not changes.can_undo} on.click={changes.undo()}>
          "Undo"
        </button>
        <button class="link" on.click={sharing.copy_link()}>"Copy link"</button>
        <button class="link" on.click={sound.toggle()}>
          if sound.is_muted { "Unmute" } else { "Mute" }
        </button>
      </footer>
    </div>
    <dressing.DraggedPiece/>
    <help.Guide/>
    <Tips/>
    <toasts.ToastList/>
  </main>
}
