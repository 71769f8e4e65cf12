// The controls for dressing the team: the heap, the team sheet, and the runners in the picture.
import extra/sortable/dragging { Point }

import ./art/drawing { placed }
import ./art/thumbnails { Bib, PiecePicture }
import ./game
import ./hand { Held }
import ./pointing { id_of }
import ./presses
import ./rules/vector { Vector }
import ./rules/wardrobe { Piece, Runner, Slot, everyone, names }
import ./tips { advice_on }

pub view Heap() {
  live stock = game.kit.stock

  <div
    id={id_of(:heap)}
    class="heap"
    role="group"
    aria-label="The heap"
    class.inviting={hand.held?.wearer is not none}
  >
    for piece in Piece.all.filter(piece => @stock.has(piece)) {
      left = game.kit.in_heap(piece)
      <button
        id={id_of(:pile(piece))}
        class="plain piece"
        class.gone={left == 0}
        aria-label="{piece.label}, {left} in the heap"
        aria-pressed={hand.held == Held { piece }}
        data-tip={advice_on(piece)}
        data-tip-side="top"
        disabled={not game.can_dress}
        on.pointerdown={presses.begin(:pile(piece), event)}
        on.click={presses.click_by_key(:pile(piece), event)}
      >
        <PiecePicture piece={piece}/>
        <span>"×{left}"</span>
      </button>
    }
  </div>
}

// The same runners as in the picture, but these keep still, and the keyboard can reach them.
pub view TeamSheet() {
  <div class="team-sheet" role="group" aria-label="The team">
    for runner in everyone {
      <div id={id_of(:column(runner))} class.aimed={presses.aimed_at == runner}>
        for slot in Slot.all { <Square runner={runner} slot={slot}/> }
        <Bib runner={runner}/>
        <small>{names[runner]}</small>
      </div>
    }
  </div>
}

view Square(runner: Runner, slot: Slot) {
  live worn = game.kit.outfits[runner].at(slot)

  <button
    id={id_of(:square(runner, slot))}
    class="plain piece square"
    class.inviting={hand.held?.piece.slot == slot}
    aria-label="{names[runner]}’s {slot.name}: {@worn?.label else "none"}"
    aria-pressed={hand.held?.wearer == runner and hand.held?.piece == @worn}
    disabled={not game.can_dress}
    on.pointerdown={presses.begin(:square(runner, slot), event)}
    on.click={presses.click_by_key(:square(runner, slot), event)}
  >
    if @worn is some(piece) { <PiecePicture piece={piece}/> }
  </button>
}

// Lies over the whole picture, and takes its presses. The drawings can't, since a browser drops a
// click whose element goes before the button is up, as a cape's does when it fills.
pub view Targets() {
  var pointer: Point? = none
  var hovered: Runner? = none

  fn hover(point: Point?) {
    @pointer = point
    @hovered = if point is some(at) { pointing.reach_at(at)?.runner } else { none }
  }

  // The team moves under a pointer that's still.
  task follow_team {
    run while @pointer is not none

    loop {
      await pointing.wait_to_look_again()
      hover(@pointer)
    }
  }

  // These are two elements, since one that heard both presses and moves would capture the pointer.
  <g
    on.pointerenter={hover(pointing.point_of(event))}
    on.pointermove={hover(pointing.point_of(event))}
    on.pointerleave={hover(none)}
  >
    <g
      role="presentation"
      class.grabbable={@hovered is not none}
      on.pointerdown={presses.begin_in_picture(event)}
    >
      <rect class="glass" x="-5000" y="-5000" width="10000" height="10000"/>
      for runner in everyone {
        <Target
          runner={runner}
          waist={game.crossing.team.waist(runner)}
          is_hovered={@hovered == runner and not presses.is_dragging}
        />
      }
    </g>
  </g>
}

// What counts as near a runner. Their prop is above and in front, and the rest is their suit.
view Target(runner: Runner, waist: Vector, is_hovered: Bool) {
  <g
    id={id_of(:target(runner))}
    class="target"
    class.aimed={presses.aimed_at == runner or hand.held?.wearer == runner}
    class.hovered={is_hovered}
    data-owner={runner}
    transform={placed(waist)}
  >
    <rect data-box="prop" x="-42" y="-185" width="104" height="250" rx="36"/>
    <rect data-box="suit" x="-42" y="-85" width="66" height="150"/>
  </g>
}

pub view Hint() {
  <p class="hint" role="status">
    if hand.held is some(held) {
      <strong>
        if held.wearer is none { "Who gets it? " } else { "To a runner, or the heap? " }
      </strong>
      {advice_on(held.piece)}
    } else if game.phase == :dressing {
      "Drag a piece onto a runner, or click one and then the other. Each can have a prop and a suit."
    } else if game.can_dress {
      "Swap pieces while they hang. Time slows down while you’re holding one."
    } else if game.phase == :finishing {
      "The same outfits always play out alike, so change one thing and see what it does."
    } else if game.can_take_over {
      "This is a replay. Take over to swap pieces, and play on from this moment."
    } else if game.is_watching {
      "This is a replay. Go back to before the outcome to take over."
    }
  </p>
}

pub view DraggedPiece() {
  if presses.is_dragging and hand.held is some(held) {
    <div class="dragged" style.left="{presses.pointer.x}px" style.top="{presses.pointer.y}px">
      <PiecePicture piece={held.piece}/>
    </div>
  }
}
