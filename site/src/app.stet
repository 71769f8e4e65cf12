// Runners Strung Like Bunting. The rules are in rules/, and the drawings are in art/.
import widgets/tooltips

import ./dressing
import ./game
import ./stage { Stage }

view Page() {
  <main class="light">
    <div class="stage"><Stage/></div>
    <div class="panel">
      <dressing.Heap/>
      <dressing.TeamSheet/>
      <dressing.Hint/>
      <button class="primary" on.click={game.pull_lever()}>"Pull the lever"</button>
    </div>
    <dressing.DraggedPiece/>
    <tooltips.Tooltips/>
  </main>
}
