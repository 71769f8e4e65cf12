# Reviews

## 2027-01-08, at f5a117c

I played the built page in Chromium, by mouse, keys and simulated touch, in windows from 320 by 568
to 1280 by 720. I tried doing things twice, Undo during a drag, two tabs, the browser's Back, storage
that's full, blocked or damaged, edited and cut links, and links with 200 and 201 swaps. In 1,500
random steps, Undo on the closed bridge agreed with a plain list of teams.

I also played 60,000 random crossings through the rules, about half of them with swaps and undos in
midair. None panicked or ended late. No heavy team floated off, no team that cleared got wet, and
without balloons a hit always dunked all seven. I wrote links for one in twenty, and each that had
room for its swaps read back the same. I found no fault in a proved rule. I didn't hear the sound, or
try another browser or a real phone.

### Bugs, worst first

None of these loses a saved team. Each starts in a fresh browser.

1. **On a phone on its side, a tap on the lever picks up a piece.**
   - Input: open `/` on a touch screen of 844 by 390, or 932 by 430. Swipe up twice at the left edge of
     the panel, to reach "Pull the lever". Let it come to rest, and tap the middle of the lever.
   - Right: the bridge rises, since that's the button that was tapped.
   - Seen: the second swipe scrolls the whole page by 183 pixels (143 at the larger size), which hides
     the top of the picture and leaves blank paper below. At the tap the page jumps back. The bridge
     stays closed, and Dev's hedgehog suit is in the hand.

2. **On the team sheet, a click that slips five pixels trades what's held for the wrong piece.**
   - Input: click the umbrella in the heap. Click Bert's tuba on the team sheet, moving the mouse 5
     pixels between down and up, or a finger 6 to 14, without leaving that square.
   - Right: Bert gets the umbrella. README.md says "click the piece and then the runner", and he does
     get it after a slip of 4 pixels there, or the same slips on his tuba in the picture.
   - Seen: the umbrella stays in the heap, and Bert's tuba is in the hand.

3. **A dragged piece that Undo let go of comes back into the hand.**
   - Input: give Ada the umbrella. Drag Bert's tuba 10 pixels on the team sheet, so that it lifts. Press
     U, and release the button there. Then click Gus's empty prop.
   - Right: nothing is held, and Bert keeps the tuba. README.md says "Undo lets go of a piece that
     you're holding or dragging."
   - Seen: U lets go, but the release picks the tuba up again, and the click gives it to Gus.

4. **A crossing's link with a damaged boat fails without a word.**
   - Input: `/?boat=tugg&team=-tuba-cape-hedgehog-balloons.armor--&swaps=840.4.suit-840.balloons.3-840.balloons.5-fc0ad0d4`,
     or the same with `boat=Tug` or no `boat`. With `boat=tug` it's a good link.
   - Right: it says that the link couldn't be read, as it does with `boat=liner`. README.md says that a
     link whose heat has been edited counts as damaged, and "A link shows the crossing that was
     shared, or says that it can't."
   - Seen: your own last boat and team on the closed bridge, and no message.

5. **A browser that can't save isn't always silent.**
   - Input: fill the site's storage, and click "Mute" or win a pennant.
   - Right: by README.md, "play goes on without a word". That sentence may be what should change.
   - Seen: "Your changes couldn't be saved on this device."

### For the owner to decide

README.md gives or implies each of these, so they aren't bugs, but they could hurt a player.

- **Should Undo bring back your own team after a link's has replaced it?** Dress the Puffin, open
  `/?boat=tug&team=tuba------`, give Bert the cape, and click "Undo". Your own team is gone for good,
  with no warning, and the link's is saved. One slip on a friend's link is enough.
- **Should an older tab overwrite a newer team?** Open two tabs. Make one change in the first, and two
  in the second. Press U in the first, and reload the second: both of its changes are gone. A page that
  the browser's Back brings back is stale too, and keeps its Undo though a link was opened in between.
- **Should a team that can't be saved get a warning?** With storage full, "Undress all" says nothing,
  and a reload takes it back. A pennant does get one (bug 5).
- **Should a link that's cut inside its team say so?** `/?boat=tug&team=-tuba-cape-hedgehog-balloons.arm`
  opens with Edie out of her armor, and no message. A whole link always has seven places, and this has five.
- **Should a slip that's undone at once cost a pennant?** With seven knights and seven umbrellas on the
  Jumble Sale, pause in midair, put an umbrella in the heap, and press U. "No swaps" is lost, though no
  time has passed.
- **Should the finish line count a chain that grew after the boat was through?** One of the random
  crossings ends "Clean over!" and "A chain of 11", without "Clear it after a chain of 10 reactions",
  and nothing says why.

## 2027-01-08, at cd62f17

This looked where the review above didn't, in the built page in Chromium, and doesn't repeat its
findings.

I played 47 random crossings on the page itself, with swaps and undos in midair, and sought random
moments of each, in its replay and from its link in a fresh browser. All 3,346 pictures matched the
live ones. Each link gave the same finish line, and saved nothing.

I found nothing wrong with double clicks on the lever and the buttons that replace it, two fingers, a
long press, tooltips, Caps Lock, Ctrl+Z on Russian and German keyboards, dark mode or reduced motion.
No pennant was lost between two tabs, or by a page that Back brought back. A crossing, its replay and
its link each started the same 56 notes, and a jump or Mute started none. A busy team held about 60
frames a second at full steam. I counted the notes but didn't hear them, and touch was simulated.

### Bugs, worst first

All three are small, and none loses a saved team. Each starts at `/` in a fresh browser.

1. **A piece that's dragged back to where it came from stays in the hand.**
   - Input: with a mouse, drag Bert's tuba well up into the sky, bring it back to where you pressed,
     and release. Then click Dev's hedgehog suit on the team sheet, to pick that up.
   - Right: the drop leaves the hand empty, and the click picks up the suit. The hand is empty after
     the same drag by a finger, or if the mouse ends 20 pixels lower on Bert. hand.tests says "a drag
     that ends on its own runner leaves the hand empty".
   - Seen: the tuba is still held, so the click gives it to Dev. A piece that's dragged back to its
     own square of the team sheet, or to its own pile in the heap, stays held too.

2. **The commentary tells of the wrong runner's pop.**
   - Input: pull the lever. At 9 seconds, give Cleo balloons from the heap. As soon as they've popped,
     give Edie the last bunch, and wait for that to pop.
   - Right: "A quill from Dev pops Edie's balloons." README.md says of every reaction "that the cause
     can be seen, and the commentary names it".
   - Seen: as Edie's burst, the commentary still reads "Bert's tuba blows Cleo's balloons aside. A
     quill from Dev pops Cleo's balloons." It doesn't change for this pop.

3. **A click on a runner's name or number doesn't give them the held piece.**
   - Input: click or tap the umbrella in the heap, and then "Ada" or her red 1 on the team sheet.
   - Right: Ada gets it. README.md says "click the piece and then the runner". The name and the number
     are all that stand for her on the sheet, and a drop on that number does give it to her.
   - Seen: nothing happens, and the umbrella stays in the hand. Likewise, with Bert's tuba held, the
     whole heap is shaded and the hint asks "To a runner, or the heap?", but a click on the shading
     beside the pieces does nothing. A drop on that spot works.

### For the owner to decide

- **Should a phone scroll to the finish line?** At 667 by 375, pull the lever and scroll down to
  "Undo". The picture stays in view until the crossing ends, and then it's gone: the finishers and
  "Dunked!" are both above the screen. At 390 by 664 the words show, and the finishers' heads and
  chests are cut off. Someone who scrolled only as far as the lever sees both.
- **Should the game work in a dark high-contrast theme?** With forced colors, the paper turns black and
  the ink stays black. Legs, capes and umbrellas all but vanish. In the list of pennants, one that's
  won vanishes, and those that aren't won look filled in.
- **Should the arrow keys on the boats' tabs forget Undo?** Click "Undress all", put the focus on the
  Puffin's tab, and press Right and then Left. Each press chooses a boat, so the team is gone for good.
  The ticket asks for that when a boat is chosen, but a keyboard can't move along the tabs without it.
- **Should a reaction need its cause to be there?** SPEC.md says that each has a visible one.
  - Open `/?boat=riverboat&team=--magnet-armor---`, and put Dev's armor in the heap at 4.6 seconds.
    Cleo then lunges at a plain Dev, and it says "Dev's armor tugs at Cleo's magnet."
  - On the Jumble Sale, with seven knights who have tubas, give Dev an umbrella at 20.8 seconds. "The
    steam lifts Dev's umbrella", though it's well below the funnel's mouth, and all the steam is above.
