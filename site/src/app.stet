// Runners Strung Like Bunting. The rules are in rules/, and the drawings are in art/.
import widgets/tooltips

import ./art/thumbnails { Lettering }
import ./controls { Controls }
import ./dressing
import ./game
import ./stage { Stage }

view Page() {
  <main class="light">
    <div class="stage">
      <Stage/>
      <hgroup class="title" class.faded={game.phase != :dressing}>
        <h1><Lettering words="Runners strung "/><Lettering words="like bunting"/></h1>
        <p>"Dress the team, pull the lever, and arch them over the steamboat."</p>
      </hgroup>
    </div>
    <div class="panel">
      <dressing.Heap/>
      <dressing.TeamSheet/>
      <dressing.Hint/>
      <Controls/>
    </div>
    <dressing.DraggedPiece/>
    <tooltips.Tooltips/>
  </main>
}
