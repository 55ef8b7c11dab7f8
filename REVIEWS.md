# Reviews

## 2027-01-08, at 38bdd28

An "even round" has had 14 pats around the ball. Sizes are the window's, in CSS pixels.

### Bug: in a short window, *Put it back* scrolls the bread away, and a double click loses the focus

It happens when *Put it back* is in view and the main button, just below it, isn't. It was seen with
a touch screen at 390 by 664, 375 by 667, 360 by 640 and 412 by 700, and with a mouse at 390 by 664.
It doesn't happen at the ticket's 360 by 740, or while the main button is in view.

**Input.** At 390 by 664, slap an even round and take it out after 8 seconds. Scroll to the top,
where the whole plate and *Put it back* are in view. Then either tap *Put it back* once, or tap it
twice, 0.15 seconds apart, and press Enter.

**Right answer.** The bread is seen back on the wall, where the baker has to watch it and may have
edges to press on. The ticket says that the button "hands the focus to the main button, which stays
where it is today, and a double click on it only puts the bread back". README.md says that a double
click doesn't take the focus from the main button. So Enter should take the bread out.

**What it did.** One tap scrolls the page down by 310 pixels. Only the lowest 90 of the picture's
302 are left in view, so the bread bakes on with just its bottom edge showing. *Sound* is now under
the finger. The second tap of a double tap gives *Sound* the focus, so Enter switches the sound off
and the bread stays in the oven. A second tap after 0.7 seconds presses *Sound*. On a phone that's
held sideways, at 740 by 360 or 667 by 375, the bread stays in view, but a double tap leaves nothing
with the focus.

### For the owner to decide

- **Two quick presses of Enter on *Take it out* throw the bread away.** The second one presses *Bake
  another*, so the bread can't be read, buttered or put back. A double click is guarded against this.
  The keys aren't, and a test expects that.
- **The grip warning goes by the whole bread, so it can be far too early or late.** A round of three
  pats, slapped by the main button, reads "It's losing its grip!" from its first second, though
  nothing peels until 25 seconds. An even round with its top half floured starts to peel at 12.6
  seconds, and the warning is only due at 16.
- **A press on an old print can count as a new one,** though README.md says that it "still counts
  once". On an even round, eight presses within 1 mm of one spot made one print, and within 4 mm they
  made three or four. On a fresh ball they made up to five, which is enough for a signature.
- **At 320 wide, the main button moves between steps,** by up to 21 pixels with a touch screen and 56
  with a mouse. It stayed put at every size that was tried from 360 wide up.

### What else was tried, with no bug found

The built page was played in Chromium, by mouse and by an emulated touch screen, at sizes from 320
by 568 to 1920 by 1080. No real phone or other browser was used, and nobody listened to it.

- One round taken out and put back through five names, and then lost. Putting back a buttered bread,
  a loose one and one that was peeling, and opening the menu just afterward.
- Taut dough covered in prints and slapped low to one side, dough dragged in circles, a loose rim by
  the coals under the advice, the needle on "Clean", and saving a picture.
- A hidden tab, two tabs that each tick a bread, and a saved menu that's cut short or has repeated or
  unknown names.
- Without the page, 60 random games of pulls, marks and wild swings, each taken out and put back
  every half second until it fell. The 40 whose results were read all matched a bread that was left
  in, and stayed clear of the sides and coals while half was stuck. The longest was really 32.1 cm,
  which is within the error that README.md gives for measuring.

## 2027-01-08, a second review, at 491b349

The code is the same as above, so this review looked elsewhere, and didn't try those findings again.

### Bug: after the browser resets its graphics, the picture is broken until a reload

A browser wipes its canvases and hands them back when its graphics process restarts, as it may after
a driver's reset or when a phone is short of memory. Here the restart was forced, so this doesn't
show how often a baker would meet it.

**Input.** Open the built page in a Chromium that draws canvases on the GPU. Without one, these flags
do it: `--enable-gpu --ignore-gpu-blocklist --enable-gpu-rasterization --use-angle=swiftshader
--enable-unsafe-swiftshader`. At the bench or on the plate, send the DevTools command
`Browser.crashGpuProcess`. The canvas gets `contextlost` and then `contextrestored`. Go on playing.

**Right answer.** The picture comes back as it was, since the canvas works again and the bread is
unharmed. README.md says "Tap the dough to pat it", so the dough must be drawn where a tap finds it.

**What it did.** The bench, wall, coals and plate are gone, and the dough is drawn at half size in the
top left quarter. Nothing is ever rubbed out, so the hand and the steam leave smears, and the fire
becomes a solid yellow bar. Five taps on the ball did nothing, and five on the empty middle of the
picture patted it. *Save a picture* gave a small naan with a black ring, in the corner of an empty
image. There's no message, and *New dough* doesn't help. A reload does, but loses the bread. It was
seen with a mouse at 1280 by 800, and with a touch screen at 390 by 800.

### Smaller bug: a double click on *Back to the kitchen* slaps the dough, with no force

**Input.** At 1366 by 768, lift an even round to the oven. Open the *Menu*, as if to read a recipe,
and click *Back to the kitchen* twice, 0.15 seconds apart.

**Right answer.** The menu closes, and the dough still hangs from the hand. The baker only asked to
close the menu, and a slap can't be undone. Where the second click lands on *New dough* or the main
button, it already doesn't press them.

**What it did.** The dough was slapped with force 0, and *On the wall* read 66%. Left for twenty
seconds, it was a "Soft pillow", 24% doughy. The slap was also seen with a mouse at 1280 by 800, 1440
by 800 and 1920 by 1000, and with a touch screen at 1280 by 800. It didn't happen at phone sizes,
where that button isn't over the picture.

### For the owner to decide

- **In high contrast (`forced-colors`), the force meter has no needle.** The bars and the three color
  keys for thickness vanish too. The figures and the bands' names can still be read.

### What else was tried, with no bug found

It was all in Chromium, with no real phone, and nobody listened to it.

- Letting go outside the picture, a second mouse button during a swing, pulling with the page's text
  selected, and holding Enter on the main button.
- Storage that the browser blocks, leaving the page and coming back in mid-swing, the menu in light
  mode, a double click on *Menu*, and closing it by a click outside.
- Pushing a round's edge in toward its far side, and baking it.
- Without the page: a round left for five minutes on the bench or in the hand kept its size and
  thickness. Eight long pulls from the very middle didn't fool the measure of length. Five prints in
  rounds of 6 to 30 pats, wet or not, all baked flat and charred.
