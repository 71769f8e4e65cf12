# Reviews

## 2027-01-08, at f5a117c

I played the built page in Chromium, by mouse, keys and simulated touch, in windows from 320 by 568
to 1280 by 720. I tried doing things twice, Undo during a drag, two tabs, the browser's Back, storage
that's full, blocked or damaged, edited and cut links, and links with 200 and 201 swaps. In 1,500
random steps, Undo on the closed bridge agreed with a plain list of teams.

I also played 60,000 random crossings through the rules, about half of them with swaps and undos in
midair. None panicked or ended late. No heavy team floated off, no team that cleared got wet, and
without balloons a hit always dunked all seven. I wrote links for one in twenty, and each that had
room for its swaps read back the same. I found no fault in a proved rule. I didn't hear the sound, or
try another browser or a real phone.

### Bugs, worst first

None of these loses a saved team. Each starts in a fresh browser.

1. **On a phone on its side, a tap on the lever picks up a piece.**
   - Input: open `/` on a touch screen of 844 by 390, or 932 by 430. Swipe up twice at the left edge of
     the panel, to reach "Pull the lever". Let it come to rest, and tap the middle of the lever.
   - Right: the bridge rises, since that's the button that was tapped.
   - Seen: the second swipe scrolls the whole page by 183 pixels (143 at the larger size), which hides
     the top of the picture and leaves blank paper below. At the tap the page jumps back. The bridge
     stays closed, and Dev's hedgehog suit is in the hand.

2. **On the team sheet, a click that slips five pixels trades what's held for the wrong piece.**
   - Input: click the umbrella in the heap. Click Bert's tuba on the team sheet, moving the mouse 5
     pixels between down and up, or a finger 6 to 14, without leaving that square.
   - Right: Bert gets the umbrella. README.md says "click the piece and then the runner", and he does
     get it after a slip of 4 pixels there, or the same slips on his tuba in the picture.
   - Seen: the umbrella stays in the heap, and Bert's tuba is in the hand.

3. **A dragged piece that Undo let go of comes back into the hand.**
   - Input: give Ada the umbrella. Drag Bert's tuba 10 pixels on the team sheet, so that it lifts. Press
     U, and release the button there. Then click Gus's empty prop.
   - Right: nothing is held, and Bert keeps the tuba. README.md says "Undo lets go of a piece that
     you're holding or dragging."
   - Seen: U lets go, but the release picks the tuba up again, and the click gives it to Gus.

4. **A crossing's link with a damaged boat fails without a word.**
   - Input: `/?boat=tugg&team=-tuba-cape-hedgehog-balloons.armor--&swaps=840.4.suit-840.balloons.3-840.balloons.5-fc0ad0d4`,
     or the same with `boat=Tug` or no `boat`. With `boat=tug` it's a good link.
   - Right: it says that the link couldn't be read, as it does with `boat=liner`. README.md says that a
     link whose heat has been edited counts as damaged, and "A link shows the crossing that was
     shared, or says that it can't."
   - Seen: your own last boat and team on the closed bridge, and no message.

5. **A browser that can't save isn't always silent.**
   - Input: fill the site's storage, and click "Mute" or win a pennant.
   - Right: by README.md, "play goes on without a word". That sentence may be what should change.
   - Seen: "Your changes couldn't be saved on this device."

### For the owner to decide

README.md gives or implies each of these, so they aren't bugs, but they could hurt a player.

- **Should Undo bring back your own team after a link's has replaced it?** Dress the Puffin, open
  `/?boat=tug&team=tuba------`, give Bert the cape, and click "Undo". Your own team is gone for good,
  with no warning, and the link's is saved. One slip on a friend's link is enough.
- **Should an older tab overwrite a newer team?** Open two tabs. Make one change in the first, and two
  in the second. Press U in the first, and reload the second: both of its changes are gone. A page that
  the browser's Back brings back is stale too, and keeps its Undo though a link was opened in between.
- **Should a team that can't be saved get a warning?** With storage full, "Undress all" says nothing,
  and a reload takes it back. A pennant does get one (bug 5).
- **Should a link that's cut inside its team say so?** `/?boat=tug&team=-tuba-cape-hedgehog-balloons.arm`
  opens with Edie out of her armor, and no message. A whole link always has seven places, and this has five.
- **Should a slip that's undone at once cost a pennant?** With seven knights and seven umbrellas on the
  Jumble Sale, pause in midair, put an umbrella in the heap, and press U. "No swaps" is lost, though no
  time has passed.
- **Should the finish line count a chain that grew after the boat was through?** One of the random
  crossings ends "Clean over!" and "A chain of 11", without "Clear it after a chain of 10 reactions",
  and nothing says why.
