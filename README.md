# Runners Strung Like Bunting

This is a puzzle game for the browser. Seven charity runners are roped together on a drawbridge. You
dress them, pull the lever, and try to arch the whole garland over an oncoming steamboat while their
costumes set each other off. There are nine pieces and six heats, and each heat has a boat, its own
heap of pieces and three pennants to win.

## Run it

The page is HTML and SVG, written in Stet.

    stet run --watch    # serves the page, and prints its address
    stet prove          # proves the claims
    stet test           # runs the tests, which need Chromium
    stet release        # writes the site to site/dist

## Clear the first boat

The first boat is the Puffin, and her dotted funnel shows how high the team has to hang. The panel
has the heap, and under it the team sheet, where each runner has a square for one prop and a square
for one suit. To move a piece, drag it, or click it and then click where it should go. A runner can
be reached in the picture or by either of their squares.

The opening team is dressed for an accident. Bert's tuba fills Cleo's cape, she swings into Dev's
hedgehog suit, and a quill pops the balloons that hold Edie up. Here's one way to save them.

1. Click the balloons in the heap, and then click Cleo, who is number 3.
2. Click the heap's balloons again, and then click Dev, who is number 4.
3. Click Dev's hedgehog suit, and then click any pile in the heap.
4. Click **Pull the lever**. The Puffin takes about 22 seconds to arrive, unless you click
   **Full steam**.

The finish line says "Clean over!", and you win the pennant "Clear the boat". Click **Next boat** to
go on. **Guide** lists what each piece does, and the keys.

## The rules, and what is proved

Under each heading, the paragraphs marked **Proved** hold for every input.
**All the other rules are only tested.** There are some gaps in both.

- The proofs stop short of the controls and the picture. It's only tested that clicks, drags, keys
  and links do the right thing, that the clock keeps going, and that the page shows what has
  happened.
- It isn't proved that the game never stops on an error. Indexes and sums are checked as it runs, as
  is the rule that a hit always finds something to hit. Tests play hundreds of random crossings
  without tripping one of those checks.
- The tests run the code that makes the sounds, but can't hear them.

Times go by the game's own clock, which has 120 moments in a second. Lengths are in the picture's
pixels, in which a runner is about 130 tall, except that presses and windows go by the screen's.

### The rope and the heap

A change of weight is felt along the whole rope. Armor on any one runner of a random team moves all
seven, as does any piece on a plain team. The end runners keep hold until a boat hits. The same
outfits in the same order play out alike, whatever the order of dressing, the frame rate, the pauses
or the hurry.

You can go on swapping in midair, where time slows while you hold something. A swap, and its timing,
can change how the crossing goes. Trading a piece for one just like it changes nothing, and isn't a
swap.

**Proved.** The rope never breaks: it always joins all seven runners, and neighbors are never more
than 112 pixels apart. No runner is weightless, and only balloons make one lighter than air. A
crossing uses no real clock and no random numbers. The team never uses more of a piece than its heap
had, and never wears a prop as a suit or a suit as a prop. A pop, or a trade between two runners,
leaves the heap as it was.

### Reactions and the commentary

Every reaction has a cause that can be seen, but for the two under Limits. A cause sets off its
reaction when it's near enough and aimed the right way, and the reaction then does what the guide
says for a set time. No umbrella starts to soar once the steam has gone. A piece that's handed over
does nothing until a cause reaches it, so taking an umbrella off and putting it back mends it.

The commentary tells each reaction, with its cause, the first time that it happens after the lever,
and again the first time after each swap. Other repeats stay untold, so that there's time to read.
The last two lines show, or one on a phone, until the finish line replaces them.

**Proved.** Each reaction that's recorded has a cause of the right kind, which had time to arrive,
and its runner wore the piece for it. Every chain goes back to a breath, steam, armor's pull on a
magnet or a hedgehog's spines. Only quills and spines set off a pop. Nothing that's recorded is
changed. A swap starts no reaction, and ends only those whose piece it takes away. For a second
after each pop, the commentary has a line that names the runner whose balloons they were, even if
that makes an extra line.

### When the boat comes

The dotted funnels show where she'll be. She meets each body as an upright shape that's as wide as
its shoulders and reaches down to its soles, whatever it wears. She meets the rope as a straight
line from waist to waist, and catches it even if it only cuts a funnel's corner.

A runner whom she hits is flung upward. If she meets only rope, she catches the stretch that she
meets lowest, and jerks up the runners at both ends of it. A tie goes to the one nearer Ada, and
heights within about a pixel are a tie.

**Proved.** The outcome comes while the boat is passing, and then never changes. If the team clears
her, then at every moment of her passing no body is in a funnel or a cabin, and no rope is more than
a hundredth of a pixel inside one. A runner who's hit is touching her, and is the lowest who is, to
within a pixel. The rope is blamed only if no body touches her. The countdown and the finish line
blame just what was hit.

### The fall and the finish line

A runner is in the river when their soles are below its surface. A team that clears the boat stays
dry, and one that's hit without balloons goes in, all seven. The finish line names those who drip.

After a hit, a team whose remaining balloons carry its whole weight, even exactly, is watched for
four seconds, and is "Blown away!" unless someone touched the river. Any other team is watched until
it has settled in the river. After four seconds its fall is played faster and faster, until it would
cross the picture in about a second, and any chain that's still going ends. However high it was
carried, it has reached the river by eight and a half seconds. The watching ends at nine and a half,
even if someone is still drifting. For a team that's at least 20 kg heavier than air, the hurry
doesn't change who drips, except that soles which end at the very surface may drip or not.

**Proved.** Whoever is in the river, however briefly, counts as dunked and stays so, and nothing
that moves the team counts a dry runner. If a team that's heavier than air is hit, somebody is
dunked before the crossing is over. All seven finish, and just the dunked are inky. After a hit, the
headline is "Dunked!" just if someone was. A crossing is over at least four seconds after its
outcome, within ten seconds of a hit, and within 32 seconds of the lever.

### Pennants

Pennants are given for the heat that you're on as the boat goes through, and only what has happened
by then counts. They're kept in the browser. All 18 can be won, and near misses are refused. A
chicken is flying if it's in the middle of a flap at that moment, and has kept its suit on since the
flap began. Burst balloons count as carried, so a team can win "Carry the whole heap all the way
over" after a pop.

**Proved.** Only a live crossing wins pennants, and none is won or saved without clearing the boat.
After that, each is won just if the crossing did what the pennant says. "No swaps" counts every swap
that changed an outfit, and the heap is carried just if it was empty all the way.

### Clicks and drags

A press on a piece is a click if it never strays over 15 pixels, in a straight line, from where it
began. One that goes further is a drag, even if it comes back. That goes for the picture, the team
sheet and the heap, by mouse or finger. Where there's no piece to drag, a press that goes further is
still a click if it ends on the same runner in the picture, or the same square or pile. The
browser's own click isn't counted as well, a second finger does nothing, and a drag that a key cuts
short leaves your hand empty.

A press that starts on a piece in the picture picks up that piece, even if it swings away before you
let go. White inside its outline counts, as between the balloons' strings or a cape's bristles,
unless another piece or a body shows through there. Where drawings overlap, the one on top wins.
Words, gusts, steam and rope never block a press. A held piece goes to the runner whose body or
piece it's clicked or dropped on. The shading marks the runner whom a press, or a drop, would reach.

Where nobody is drawn, an upright box round each runner counts as them. There, and on a runner's
body, a press takes their prop if it's above or in front of them, and otherwise their suit. If they
have only one piece, it takes that.

Resting the pointer or the focus on a piece in the heap shows its advice. The tip goes above the
whole heap, or else under the team sheet's squares, or else on the river, so that it covers no
piece. It never takes a press, and doesn't show during a drag.

**Proved.** A release makes at most one click or drop. Once a press has been marked as a drag, its
release makes no click, and both a release and an interruption leave your hand empty.

### Undo

**Undo**, U or Ctrl+Z (Cmd+Z on a Mac) takes back your last change, and then the one before that.
There's no redo. **Undress all** is one change. Undo lets go of a piece that you're holding or
dragging. With nothing to take back it's disabled, and its keys do nothing at all.

On the closed bridge it remembers every change to this boat's team, even after a crossing. Choosing
another boat, opening a link or reloading forgets them. Once they're all undone, you see the team
that you began with, and your own team is saved as it was before the first of them, even if another
tab had saved that. If you began with a link's team, a link to it is back in the address bar. The
boat still counts as the one that you last dressed.

In midair it remembers every swap since you pulled the lever or took over, until the boat hits or is
through. The clock, the rope and a pause stay as they were, so an undo there is itself a swap. A
replay shows it, a link holds it, and pennants count it as they would any other.

**Proved.** A move that changed nothing is never remembered. On the closed bridge, each undo gives
the team from just before the latest change that's remembered. Undo never loses or changes the first
team that it remembers, and runs out only there, where it gives back for saving the team that it was
told was saved at the first change.

**Proved.** In midair, so long as Undo has been told of every swap, it takes back the latest that
has anything left to put back. The runners whom that swap changed get their old pieces, unless it's
balloons and no bunch is left where they went. In the heap, any bunch will do. Nothing else moves,
and nothing that burst comes back.

### Watching again

At the finish line, **Watch again** plays the crossing from the lever, and even the legs and the
smoke move as they did. Nothing can be picked up. **Slow** is a quarter speed, and **Full steam** is
four times, right to the end. Either one sets a paused replay going. It has sound while it plays. It
pauses at the end, and playing from there starts it again. **Done** goes to that crossing's finish
line, which lists the pennants that the crossing earns, even if it's someone else's and you haven't
won them.

The timeline marks each reaction, each swap and the outcome, and touching it pauses the replay. The
arrow keys move it a tenth of a second, or one moment with Shift, and Home and End go to its ends.
Whenever it's paused on a mark, it tells all that happened then: the reactions, and then the swaps
in their order, or the outcome.

Until the boat hits or is through, **Take over** makes the moment that's shown a live crossing,
paused. The swaps up to and at that moment stay, and later ones are dropped. Its pennants are judged
on all of it, from the lever. **Try again** still gives its starting outfits, with no swaps.

**Proved.** Every swap is recorded at its own moment. Jumping or playing to a moment gives the
crossing as it stood then, in every detail, with that moment's reactions and swaps done and nothing
that came later. The last moment is the crossing's own end. **Back** and **Next** find the nearest
earlier or later moment with a reaction, a swap or the outcome, or else the start or the end.
Playing, jumping, Done and Take over save nothing, and a jump plays none of the crossing's sounds.
Every crossing, taken over or not, is just what its starting outfits and swaps give when they're
played from the lever.

### Links

**Copy link** shares the boat and the team's starting outfits. A link opens its own boat and team,
dressed from that boat's heap, and saves nothing. Its team replaces your own for that boat only once
you change an outfit on the closed bridge, and **Start over** isn't such a change. If you choose
another boat first, the link's team is dropped, and coming back shows your own. Changing an outfit
there, or the boat, takes the link out of the address bar, so a reload keeps the change.

At the finish line or in a replay, Copy link shares the whole crossing. That link opens its replay,
paused at the start, and anyone may take it over and win pennants. Taking over, or going back to the
closed bridge, leaves a link to just the boat and the starting team in the address bar. A crossing
with too many swaps is shared as only its starting team, and the page says so.

If the swaps are damaged, cut short or too many, or one couldn't have been made then, the link opens
only its boat and team, and says that the swaps couldn't be read. They end with a checksum, so a
link counts as damaged if its team or swaps have been edited by hand, or it's been changed to
another of the six boats.

**Proved.** A crossing can be written into a link just if it has at most 200 swaps. One that's read
back starts with the boat and team that it was read for, and is played to its end. That it would be
written with just the same swaps and checksum is checked on every call.

### What a reload keeps

The browser keeps the boat that you're on and each boat's starting outfits, as they are after every
change or undo on the closed bridge. A reload shows them on the closed bridge. It keeps no swap or
pop in midair, unless a crossing's link is in the address bar, in which case it reopens that
crossing.

A saved team that can't be read, or that wears more than the heap holds, gives way to that boat's
opening team, and the other boats keep theirs. If the browser can't save, play goes on, and the
outfits last until a reload. Tabs share what's saved: the latest change or undo to each boat's team
wins, and a reload opens the boat that was last chosen or dressed in any of them.

**Proved.** A swap or an undo in midair saves no team, and nor does choosing a boat. A saved team is
always dressed from its own boat's heap, even if the save is damaged. That it's read in full or not
at all is checked on every call.

### Small screens

On a laptop as small as 1280 by 640, the whole lever shows and the dotted funnels keep off the
title. A replay's controls fit there too, under the picture, which shrinks to make room. Wherever
the panel is beside the picture, it scrolls by itself, and the picture stays whole.

## Limits

- Stet's pages are experimental, and this one has only been tried in Chromium.
- The boat ignores costumes, a runner's lean and the rope's droop, so none of those is proved or
  tested to miss her. In about one clearance in 400, a leaning body overlaps a funnel by a few
  pixels, and very rarely she hits one that leans a pixel clear.
- A light piece may move the far end too little to see. For an umbrella, a pepper pot or a cape, the
  least moved runner goes about a tenth of a pixel. For armor it's about two.
- A pull that's on its way to a magnet outlasts the armor, and steam lifts an umbrella at any
  height.
- The finish line's chain can include reactions that came after the boat was through, which count
  for no pennant.
- A very slow screen slows the game. Below ten frames a second it doesn't skip ahead, so the finish
  line can come more than ten real seconds after a hit.
- A link holds the swaps and not the pictures, so a change to the physics would change what old
  links show. One that's cut before the word `swaps` is whole can't be told from a link to a team.
- A link with an unknown boat, or that's cut inside its team, gives no warning. The first opens your
  own boat and team, and the second as much of the team as can be read.
- A browser that can't save warns of pennants and Mute, but not of teams.
- A page that the browser's Back brings back may be just as it was left, with its Undo, and counts
  as another tab.
- The arrow keys on the boats' tabs choose a boat, and so forget Undo.
- A click on a runner's name, or on the heap's shading, does nothing, though a drop there works.
- In a browser without CSS anchor positioning, a tip can cover a piece.
- A phone that's scrolled down doesn't scroll back for the finish line.
- On a phone on its side, the sentence under the title can run over the word "funnel".
- Forced colors aren't supported.

## The code

**site/src/rules** has the game, with no vars or views. Start at crossing.stet. reactions.stet has
the table of what sets off what, and heats.stet has the puzzles, whose answers are in heats.tests.
snags.stet finds what a boat meets. recording.stet keeps a crossing's swaps, replay.stet finds any
moment of it, moments.stet says what happened there, and swaps_code.stet writes the swaps for a
link. Undo's two halves are bridge_undo.stet and midair_undo.stet. The lemmas are in proofs/ there,
and the project's own proofs/found has the proofs that took a long search, as `stet prove` saved
them.

**site/src/art** has the drawings. Its brush turns lists of points into strokes, lettering included.

**site/src** has the state and the views. game.stet has the phase of play and the crossing that's
shown, pace.stet runs its clock, and watching.stet works a replay. A change of outfit goes through
these files in turn, and an undo starts at the fourth.

1. pointing.stet finds what's under the pointer.
2. presses.stet tells a click from a drag.
3. hand.stet holds the piece until it's put down.
4. changes.stet records the change as a swap if the team is in midair, and otherwise passes it on.
5. lineup.stet keeps the team on the closed bridge, and has saved_teams.stet save it.

A view's styles and tests are in the files beside it. site/style.css has the styles that views
share, and helpers.tests has the steps that page tests share.

The page uses Stet's look, tabs, dialog, tooltips, toasts and shortcuts, and the dragging helper of
extra/sortable. It leaves out that package's lists, since a piece is swapped into a fixed place and
not put in order, and the icons, since every picture here is brushwork. The timeline is the
browser's own slider, since widgets/range_slider has two thumbs. Pennants and the sound are kept in
storage slots, but each team has a plain key of its own, so that one bad team costs no other. The
tips are placed by CSS anchors, since the widget would put one over the next piece.
