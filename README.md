# Runners Strung Like Bunting

Seven charity runners are roped together on a drawbridge. Dress them, pull the lever, and try to
arch the whole garland over an oncoming steamboat while their costumes set each other off. There
are nine pieces and six heats, each with its own heap and three pennants to win.

Drag a piece onto a runner, or click the piece and then the runner, in the picture or on one of their
two squares on the team sheet. Everyone can have one prop and one suit. You can go on swapping in
midair, where time slows while you hold something. **Undo** takes back your last change, **Guide**
lists the pieces and the keys, and **Copy link** shares a boat and the team's starting outfits. At the
finish line you can **Watch again**, take over from any moment, or copy a link to the whole crossing.
Pennants, each boat's starting outfits and the boat that you're on are saved in the browser.

    stet run --watch    # serves the page, and prints its address
    stet prove
    stet test           # the page tests need Chromium
    stet release        # writes the site to site/dist

It's HTML and SVG, written in Stet, whose pages are experimental. It has only been tried in Chromium.
On a laptop as small as 1280 by 640, the whole lever shows and the dotted funnels keep off the title.
A replay's controls fit there too, under the picture, which shrinks to make room.
Wherever the panel is beside the picture, it scrolls by itself, and the picture stays whole.

## Clicks and drags

A press on a piece is a click on it if it never strays over 15 pixels, in a straight line, from where
it began. One that goes further is a drag, even if it comes back, and however a drag ends your hand is
then empty. That goes for the picture, the team sheet and the heap, by mouse or finger. Where there's
no piece to drag, a press that goes further is still a click if it ends on the same runner in the
picture, or the same square or pile.

A click or a drag that starts on a piece in the picture picks up that piece, even if it swings away
before you let go. White inside its outline counts, as between the balloons' strings or a cape's
bristles, unless another piece or a body shows through there. Where drawings overlap, the one on top
wins. Words, gusts, steam and rope never block a press. A held piece goes to the runner whose body or
piece it's clicked or dropped on. The shading marks the runner whom a press, or a drop, would reach.

Where nobody is drawn, an upright box round each runner counts as them. There, and on a runner's
body, a press takes their prop if it's above or in front of them, and otherwise their suit. If they
have only one piece, it takes that.

Resting the pointer or the focus on a piece in the heap shows its advice. The tip goes above the whole
heap, or else under the team sheet's squares, or else on the river, so that it covers no piece. It never
takes a press, and doesn't show during a drag.

## What a reload keeps

A reload shows the boat that you were on, with its starting outfits, on the closed bridge. Swaps and
pops in midair aren't kept, unless a crossing's link is in the address bar. **Undress all** is kept
like any change, and so is an **Undo** on the closed bridge.

A link opens its own boat and team, and saves nothing. Its team replaces your own for that boat only
once you change an outfit on the closed bridge. If you choose another boat first, the link's team is
dropped, and coming back shows your own. Either change takes the link out of the address bar, so a
reload keeps it. Undoing all of your changes brings back both the link and your own team.

A saved team that can't be read, or that wears more than the heap holds, gives way to that boat's
opening team, and the other boats keep theirs. If the browser can't save, play goes on, and the
outfits last until a reload. Tabs share what's saved: the latest change or undo to each boat's team
wins, and a reload opens the boat that was last chosen or dressed in any of them. A page that the
browser's Back brings back may be just as it was left, with its Undo, and counts as another tab.

## Swaps in midair

Taking a piece off ends its reaction, and a piece that's handed over does nothing until a cue reaches
it. So taking an umbrella off and putting it back mends it. Trading a piece for one just like it
changes nothing, and doesn't count as a swap.

## The commentary

It tells each reaction the first time that it happens after the lever, and again the first time after
each swap. Other repeats stay untold, so that there's time to read. The last two lines show, or one on
a phone. A pop stays for a second of the game's time even if later news would crowd it out, so there
can briefly be more.

## Undo

**Undo**, U or Ctrl+Z (Cmd+Z on a Mac) puts the pieces that your last change moved back where they
were, and moves no other. Pressed again, it takes back the change before that. There's no redo.
**Undress all** is one change, and a move that changed nothing is none. Undo lets go of a piece that
you're holding or dragging. With nothing to take back it's disabled, and its keys do nothing at all.

On the closed bridge it goes back through your changes to this boat's team, as far as the team that
you began with, even after a crossing. Choosing another boat, opening a link or reloading forgets
them. Once they're all undone, your own team is saved as it was before the first of them. If you began
with a link's team, that's the team that shows, and a link to it is back in the address bar. The boat
still counts as the one that you last dressed.

In midair it goes back through the swaps that you've made since pulling the lever or taking over, until
the boat hits or is through. The clock doesn't go back, so an undo there is itself a swap. A replay
shows it, a link holds it, and pennants count it as they would any other.

Burst balloons never come back. Undo puts back the rest of what a swap moved, and passes over a swap
that has nothing left to put back. Bunches in the heap are all alike, so a runner whose balloons went
there gets a bunch back as long as the heap has one.

## Watching again

**Watch again** plays the crossing from the lever, with each swap at its own moment and in its own
order. A moment is a 120th of a second, and is shown with all of its reactions and swaps done, and
nothing that came later. Nothing can be picked up, and watching wins no pennant and saves nothing.
**Done** goes to that crossing's finish line, which lists the pennants that the crossing earns, even
if it's someone else's and you haven't won them.

**Slow** is a quarter speed, and **Full steam** is four times, right to the end. Either one sets a
paused replay going. It pauses at the end, and playing from there starts it again. It has sound while
it plays, and none when you jump.

Touching the timeline pauses it. The arrow keys move it a tenth of a second, or one moment with
Shift, and Home and End go to its ends. **Back** and **Next** stop at the nearest moment that has a
reaction, a swap or the outcome, or else at the start or the end. Whenever it's paused on such a
moment, it tells all that happened then: the reactions, and then the swaps or the outcome.

**Take over** makes the moment that's shown a live crossing, paused, until the boat hits or is
through. The swaps up to and at that moment stay, and later ones are dropped. Its pennants are judged
on all of it, from the lever. **Try again** still gives its starting outfits, with no swaps.

## Links to a crossing

At the finish line or in a replay, **Copy link** shares the whole crossing. The link opens its replay,
paused at the start, and anyone may take it over and win pennants. A link holds up to 200 swaps. With
more, it shares only the starting team, and says so.

If the swaps are damaged, cut short or too many, or one couldn't have been made then, the link opens
only its boat and team, and says that the swaps couldn't be read. They end with a checksum, so a link
whose team or swaps have been edited by hand counts as damaged, as does one that's been changed to
another of the six boats.

A reload reopens a crossing only while its link is in the address bar. Taking over, or going back to
the closed bridge, removes it. A link to just the boat and the starting team takes its place, so a
reload still shows those.

## When the boat hits

It hits the lowest runner whose body it meets, who's named and flung upward. If it meets only rope,
it catches the stretch that it meets lowest, and jerks up the runners at both ends of it. A tie goes
to the one nearer Ada, and heights within about a pixel are a tie. A body is as wide as its
shoulders and reaches down to its soles, whatever it wears and however it leans. The rope counts as
straight from waist to waist, however it's drawn to droop, and is caught even if it only cuts a
funnel's corner.

A team whose remaining balloons carry its whole weight, even exactly, is watched for four seconds,
and is "Blown away!" unless someone touched the river. Any other team is watched until it has settled
in the river. After four seconds its fall is played faster and faster, until it would cross the picture
in about a second, and any chain that's still going ends. However high it was carried, it has reached
the river by eight and a half seconds. The finish line comes by nine and a half, even if someone is
still drifting. Soles that end at the very surface may drip or not, but the same team always ends alike.

## Pennants

They're given as the boat goes through, and only what has happened by then counts. A chicken is
flying if it's in the middle of a flap at that moment, and has kept its suit on since the flap began.
Burst balloons count as carried, so a team can win "Carry the whole heap all the way over" after a pop.

## Limits

- The boat ignores a runner's lean and the rope's droop. In about one clearance in 400, a leaning body
  overlaps a funnel by a few pixels, and very rarely she hits one that leans a pixel clear.
- A light piece may move the far end too little to see. For an umbrella, a pepper pot or a cape, the
  least moved runner goes about a tenth of a pixel. For armor it's about two.
- A very slow screen slows the game. Below ten frames a second it doesn't skip ahead, so the finish
  line can come more than ten real seconds after a hit.
- A link holds the swaps and not the pictures, so a change to the physics would change what old links
  show. One that's cut before the word `swaps` is whole can't be told from a link to a team.
- A link with an unknown boat, or that's cut inside its team, gives no warning. The first opens your
  own boat and team, and the second as much of the team as can be read.
- A browser that can't save warns of pennants and Mute, but not of teams.
- The arrow keys on the boats' tabs choose a boat, and so forget Undo.
- A tug that's on its way to a magnet outlasts the armor, and steam lifts an umbrella at any height.
- A phone that's scrolled down doesn't scroll back for the finish line, and forced colors aren't
  supported.
- In a browser without CSS anchor positioning, a tip can cover a piece, though it takes no press.
- The finish line's chain can include reactions that came after the boat was through, which count for
  no pennant.
- A click on a runner's name, or on the heap's shading, does nothing, though a drop there works.
- On a phone on its side, the sentence under the title can run over the word "funnel".

## The rules that it keeps

These gaps hold for every rule below.

- The proofs stop short of the controls and the picture. It's only tested that clicks, drags, keys and
  links do the right thing, and that the page shows what has happened.
- The boat meets upright bodies and a straight rope. A costume, a lean or the rope's droop is neither
  proved nor tested to miss her.
- Times go by the game's own clock, which has 120 moments in a second. That the page keeps it going is
  only tested, and below ten frames a second it runs slow.
- It isn't proved that the game never stops on an error. Indexes, sums, and that a hit always finds
  something to hit, are checked as it runs. Tests play hundreds of random crossings without tripping
  one of those checks.
- The tests run the code that makes the sounds, but can't hear them.

Lengths are in the picture's own pixels, in which a runner is about 130 tall.

| Rule | Proved | Only tested |
|-|-|-|
| The rope never breaks. | It always joins all seven runners, and neighbors are never more than 112 apart. | How it swings, and that the end runners keep hold until a boat hits. |
| A change of weight is felt along the whole rope. | Only the weights: no runner is weightless, and only balloons make one lighter than air. | The rule itself. Armor on any one runner of a random team moves all seven, as does any piece on a plain team. |
| Every reaction has a visible cause, but for the tug and the steam under Limits. | Each reaction that's recorded has a cause of the right kind, which had time to arrive, and its runner wore the piece for it. Every chain goes back to a breath, steam, armor's pull on a magnet or a hedgehog's spines. Only quills and spines set off a pop. Nothing that's recorded is changed. A swap starts no reaction, and ends only those whose piece it takes away. | That the cause is near enough (steam only from side to side), is aimed the right way, and does set off its reaction. What a reaction does, such as lifting a runner or bursting balloons, and for how long. That no umbrella starts to soar once the steam has gone. That the cause can be seen, and that the commentary names it in each reaction that it tells. |
| Every pop is told in the commentary, with the right runner's name. | For a second after a pop is recorded, the lines that are given to be shown include one that names the runner whose balloons they were. | That the page shows those lines, on a phone too, until the finish line replaces them. Which other reactions are told, and which repeats aren't. |
| The same outfits in the same order play out alike. | A crossing uses no real clock and no random numbers. | That the order of dressing, the frame rate, pausing and hurrying make no difference. A swap in midair does, and so does its timing. |
| Every crossing is decided, once. | The outcome comes while the boat is passing, and then never changes. The crossing is over at least four seconds later, and within 32 seconds of the lever. | Only the shared gaps above. |
| A team that clears the boat never touched her. | At every moment of her passing, no body is in a funnel or a cabin, and no rope is more than a hundredth of a pixel inside one. | That the dotted funnels show where she'll be. |
| The boat never hits a runner whom it didn't touch. | The runner who's hit is touching the boat, and is the lowest who is, to within a pixel. The rope is blamed only if no body touches her. The countdown and the finish line blame just what was hit. | That the stretch of rope that's blamed is really caught, and is the lowest. Ties, and who's flung. |
| Anyone dunked still finishes, dripping ink. | Whoever is in the river, however briefly, counts as dunked and stays so. Nothing that moves the team counts a dry runner. All seven are among the finishers, and just the dunked are inky. After a hit, the headline is "Dunked!" just if someone was. | That "in the river" means soles below its surface. That the finish line names those who drip, and that a team which clears the boat stays dry. |
| A team that's heavier than air never floats off. | If it's hit, somebody has been dunked by the time that the crossing is over. | That without balloons all seven are. That hurrying the fall doesn't change who drips, for teams at least 20 kg heavier than air, unless their soles end at the very surface. |
| The finish line comes within ten seconds of a hit. | The crossing is over by then. | Only the shared gaps above. |
| The heap isn't bottomless. | The team never uses more of a piece than its heap had, and never wears a prop as a suit or a suit as a prop. A pop, or a trade between two runners, leaves the heap as it was. A saved team is always dressed from its own boat's heap, even if the save is damaged. | That a link's team is dressed from its own boat's heap. |
| The piece that you press is the piece that you pick up. | Nothing, since the browser finds what's under the pointer. | Hovers, presses and drops on every piece in the picture, at rest and in midair. A few cases of fingers, and presses near a runner. |
| A press is a click or a drag, never both. However a drag ends, your hand is then empty. | A release makes at most one click or drop. If a press on a piece has been marked as straying, its release makes no click, and that or an interruption leaves the hand empty. | That it's marked just when it goes over 15 pixels, and that the browser's own click isn't counted too. Random presses in the picture, on the team sheet and in the heap, by mouse and finger. A second finger, and keys during a drag. |
| A reload never changes the outfits that you chose. | A swap or an undo in midair saves no team, and nor does choosing a boat. That a saved team is read in full or not at all is checked on every call. | The rest of the rule: that every change on the closed bridge is saved and reads back the same, and that opening a link saves nothing. Damaged saves, a full browser and two tabs. |
| Undo takes back your changes one at a time, latest first, and moves no piece that the change didn't move. | On the closed bridge, each undo gives the team from just before the latest change that it remembers. In midair, so long as it has been told of every swap, it takes back the latest that has anything to put back. The runners whom that swap changed get their old pieces, unless it's balloons and no bunch is left where they went. Nothing else moves, and nothing that burst comes back. A move that changed nothing is never remembered. | That it's told of every change, and forgets them when it should. When Undo is disabled, and that it lets go of a piece. That the clock, the rope and a pause stay as they were. |
| Undoing all of your changes on the closed bridge gives the team that you began with, and leaves your saved team as it was before them. | Undo never loses or changes the first team that it remembers, and runs out only there. There, the team that it gives to be saved is the one that it was told was saved at the first change. | That these are the team that you began with and the one that was saved, even after a crossing or with a second tab. That the result is saved, and that a link's team gets its link back. |
| Pennants are earned. | None is won or saved without clearing the boat. After that, each is won just if the crossing did what the pennant says. "No swaps" counts every swap that changed an outfit, and the heap is carried just if it was empty all the way. | That all 18 can be won, and that near misses are refused. That they're given as the boat goes through, for the right heat, and are kept. |
| A replay shows exactly the crossing that was played, however you reach a moment. | Every swap is recorded at its own moment. Jumping or playing to a moment gives the crossing as it stood then, in every detail, with the swaps up to and at that moment and no later one. The last moment is the crossing's own end. | The speeds, the timeline and its marks, and that the legs and smoke move as they did. |
| Back and Next skip nothing. | Each finds the nearest earlier or later moment with a reaction, a swap or the outcome, or else the start or the end. | That the words tell all that happened, in order. |
| A link shows the crossing that was shared, or says that it can't, so long as it still has a known boat and the word `swaps`. | A crossing can be written into a link just if it has at most 200 swaps. One that's read back starts with the boat and team that it was read for, and is played to its end. That it would be written with just the same swaps and checksum is checked on every call. | The rule itself: that a link gives back the crossing that was shared, and that cut, mistyped or impossible swaps are refused with a message. |
| Watching changes nothing. | Only a live crossing wins pennants. Playing a replay, jumping about in it, Done and Take over save nothing, and a jump plays none of the crossing's sounds. | That nothing can be picked up, and that Done gives the same finish line. That a link's team isn't saved by opening it or by Start over. |
| A crossing that's taken over plays out as if its swaps were made from the lever. | Every crossing, taken over or not, is just what its starting outfits and swaps give when they're played from the lever. | That it goes on from the moment that's shown, paused, and not once the outcome is known. That kept swaps count toward its pennants, and dropped ones don't. |

## The code

- site/src/rules has the game, with no vars or views. Start at crossing.stet. reactions.stet has
  the table of what sets off what, and heats.stet has the puzzles, whose answers are in heats.tests.
  snags.stet finds what a boat meets, and proofs/ there has the lemmas about rounding that it needs.
  recording.stet keeps a crossing's swaps, replay.stet finds any moment of it, moments.stet says what
  happened there, and swaps_code.stet writes the swaps for a link. Undo goes by bridge_undo.stet on the
  closed bridge, and by midair_undo.stet in midair, whose lemmas are in proofs/ too.
- site/src/art has the drawings. Its brush turns lists of points into strokes, lettering included.
- site/src has the state, mostly in game.stet and hand.stet, and the views. picture.stet finds what a
  pointer reaches, and saved_teams.stet keeps the teams. deck.stet and timeline.stet are a replay's
  controls.
- proofs/found has the proofs that took a long search, as `stet prove` saved them.

The page uses Stet's look, tabs, dialog, tooltips, toasts and shortcuts, and the dragging helper of
extra/sortable. It leaves out that package's lists, since a piece is swapped into a fixed place and
not put in order, and the icons, since every picture here is brushwork. The timeline is the browser's
own slider, since widgets/range_slider has two thumbs. Pennants and the sound are kept in storage
slots, but each team has a plain key of its own, so that one bad team costs no other. The tips are
placed by CSS anchors, since the widget would put one over the next piece.
