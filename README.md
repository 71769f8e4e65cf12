# Runners Strung Like Bunting

Seven charity runners are roped together on a drawbridge. Dress them, pull the lever, and try to
arch the whole garland over an oncoming steamboat while their costumes set each other off. There
are nine pieces and six heats, each with its own heap and three pennants to win.

Drag a piece onto a runner, or click the piece and then the runner. Everyone can have one prop and
one suit. You can go on swapping in midair, where time slows while you hold something. **Guide**
lists the pieces and the keys, and **Copy link** shares a boat and the team's starting outfits.
Pennants are saved in the browser. Outfits last until the page is reloaded.

    stet run --watch    # serves the page, and prints its address
    stet prove
    stet test           # the page tests need Chromium
    stet release        # writes the site to site/dist

It's HTML and SVG, written in Stet, whose pages are experimental. It has only been tried in Chromium.
On a laptop as small as 1280 by 640, the whole lever shows and the dotted funnels keep off the title.

## When the boat hits

It hits the lowest runner whose body it meets, who's named and flung upward. If it meets only rope,
it catches the stretch that it meets lowest, and jerks up the runners at both ends of it. A tie goes
to the one nearer Ada, and heights within about a pixel are a tie. A body is as wide as its
shoulders and reaches down to its soles, whatever it wears.

A team whose remaining balloons carry its whole weight, even exactly, is watched for four seconds,
and is "Blown away!" unless someone touched the river. Any other team is watched until it has settled
in the river. After four seconds its fall is played faster and faster, and any chain that's still
going ends. The finish line comes at nine and a half seconds even if someone is still drifting.

## The rules that it keeps

| Rule | Proved | Only tested |
|-|-|-|
| The rope never breaks. | It always has seven knots, and neighbors are never more than 112 apart, on links of 108. The step that ensures this leaves alone a knot that's in reach. | The physics that proposes where the knots go, that the end runners keep hold until a boat hits, and that the rope is drawn through every waist. |
| A change of weight is felt along the whole rope. | No runner is weightless, and only balloons make one lighter than air. | Armor on any one runner, even at an end, moves all seven where they hang, though the far end may move very little. |
| Every reaction has a visible cause. | Each recorded reaction has a cue of a kind that sets it off, sent early enough to have arrived. Only quills and spines set off a pop. | That chains lead back to a tuba, a magnet, steam or spines, and that the commentary names the cause. Three chains are checked on the page, where each cause is drawn before its effect. |
| The same outfits in the same order play out alike. | Setting up a crossing and stepping it use no clock and no random numbers. | That the order of dressing, the frame rate, pausing and hurrying make no difference. A swap in midair does, and so does its timing. |
| The boat never hits a runner whom it didn't touch. | The runner who's picked is one whose body was found to meet the boat, and the rope is picked only if nobody's was. | Finding who meets it, picking the lowest, and that the words, the impact and the fling go to what was picked. |
| Anyone dunked still finishes, dripping ink. | | All seven cross the line, and just those who touched the river drip. |
| A team that's heavier than air never floats off. | | Somebody is dunked, even at 1 kg, and without balloons all seven are. From 20 kg up, those drip who would in an unhurried fall, apart from soles that end at the very surface. |
| The finish line comes within ten seconds of a hit. | By ten seconds' worth of ticks, the crossing counts as over. | That the page then shows the finish line. Below ten frames a second, the whole game runs slow. |
| The heap isn't bottomless. | The team never uses more of a piece than the heap had, or wears one in the wrong place. A swap or a pop leaves the heap as it was. | That clicks, drags, keys and links make the right change. |
| Pennants are earned. | None is won unless the crossing ended as a clearance. | Deciding that it did, the other goals, and that all 18 pennants can be won. |

The tests run the code that makes the sounds, but can't hear them.

## The code

- site/src/rules has the game, with no vars or views. Start at crossing.stet. reactions.stet has
  the table of what sets off what, and heats.stet has the puzzles, whose answers are in heats.tests.
- site/src/art has the drawings. Its brush turns lists of points into strokes, lettering included.
- site/src has the state, mostly in game.stet and hand.stet, and the views.

The page uses Stet's look, tabs, dialog, tooltips, toasts and shortcuts, and the dragging helper of
extra/sortable. It leaves out that package's lists, since a piece is swapped into a fixed place and
not put in order, and the icons, since every picture here is brushwork.
