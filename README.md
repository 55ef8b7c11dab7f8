# Slap the Naan

Stretch a springy round of dough, slap it on the wall of a tandoor, and watch your thick and thin
spots blister differently. It's a web page on a 2D canvas, written in Stet. Stet's pages are
experimental, and this one has only been tried in Chromium.

    stet run --watch    # serves the page, and needs Node 22.15 or later
    stet test --scripts # needs Chromium and Python too
    stet prove
    slow/gpu_crash.sh   # really crashes Chromium's GPU, which test/graphics_reset.py only imitates

## How to bake

1. **Pat.** Tap the dough to pat it, or drag to pull it. Work makes it tight, and *Rest it* relaxes
   it. You can also press in fingerprints, and dab on water or flour.
2. **Swing.** Lift it to the oven and drag from side to side, which draws it into a teardrop and
   builds force. Drag up or down to aim, and let go to slap it on the wall.
3. **Bake.** Press on any edges that missed. It takes about twenty seconds. Much longer, and it
   dries, peels and falls in the coals. It has fallen from the moment that its last patch leaves the
   wall, and then *Take it out* can't save it.
4. **Eat.** Butter it and save a picture. *Show thickness on the naan* reveals why it baked as it
   did, and the *Menu* remembers which of the eleven breads you've made. If it came out too soon,
   *Put it back* for a few more seconds.

For one second after a lost bread reaches the plate by itself, the main button does nothing, so that
a late press can't throw the verdict away. *New dough* always works at once.

A double click or tap on the main button, on *Put it back* or to close the menu does no more than a
single one. Behind the menu, a press that begins half a second or more after the first is a new one.

Once Enter or Space has worked the main button, a press of either on it that begins less than half a
second later does nothing, however long it's held, and doesn't lengthen that wait. Clicks and taps
don't wait, and *Put it back* ends the wait.

Without a pointer, Tab to the picture. The arrow keys move your hand, and Space presses. Hold
Space while you use the arrows to drag, and let it go to slap.

## The slap

- **Force** runs from 0 to 100. Brisk swinging from side to side fills it in about three seconds, and
  it empties in about four. Letting go slaps with the force shown, and the main button with 50.
- **Soft, under 40,** sticks only the patches nearest the middle: 1,600, and 20 more for each point.
  The rest have *missed*. **Clean, 40 to 60,** sticks them all. Both widen the bread by 3%.
  **Hard, over 60,** sticks them all and widens it by up to 15%, though never past full size.
- **Aim** by dragging up and down, which builds no force. The wall is hotter toward the coals.
- **Loose dough,** whether it missed or peeled, carries no load, and only the air heats it, at 250 °C.
- **For six seconds,** pressing or dragging on the bread sticks the missed patches under your palm.
  It never sticks one that has peeled, and can't save a bread that has fallen.
- **"Baker's pride"** is a "Tandoori classic" that was slapped by letting go, with a clean force, at
  410 °C or more.

## Putting it back

- ***Put it back*** returns the bread to the place that it was taken from, as often as you like. It
  bakes on from where it stopped, and the seconds carry on. Nothing happens to it on the plate.
- **It isn't a new slap.** There's no sound, puff or jolt, and the bread gets no wider. The first
  slap's force and heat stay on the plate, and still count toward "Baker's pride".
- **Loose dough is still loose.** What had peeled stays off, and what had missed can be pressed on
  for whatever is left of the first six seconds on the wall.
- **A bread that's lost to the coals can't be put back,** so its plate has no such button.
- **It's judged afresh each time,** and the menu ticks every name that reaches the plate.
- The button switches *Garlic butter* off, and hands the focus to the main button. The page stays
  where it is, even if the main button is out of view.

## The rules

The dough is 120,000 mg, shared among 2,400 triangular patches, and the game moves in *ticks*, 60 to
a second. The rules below are proved, in `site/src/rules`, `site/src/kitchen` and `site/src/motion`.

The proofs stop short of the page. It's only tested that ticks keep time with the clock, that your
presses reach the rules, and that the page shows and plays what the rules decide. Nor is it proved
that the game can't crash or hang.

- **Each patch keeps its whole-number share.** Through a whole game, whatever the moves and however
  long it runs, each has the share that it has in a fresh ball, and they add up to the ball's
  weight. A patch that's given more area always gets thinner.
- **Blisters rise where steam can be trapped.** There's no steam before the slap. In the oven a
  patch is baked ten times a second, and gains steam exactly when it's 2 to 6 mm thick, holds at
  least 25% of its weight in water and has reached 100 °C. The steam comes from its own water, and
  stays. A patch with none doesn't rise, two seconds of steaming always lift it a little, and more
  steam never lowers it.
- **A slap sticks as many patches as its force calls for,** and the rest have missed. Letting go
  slaps with the swing's force, and the main button with 50. The force and the heat are kept just as
  they were, all the way to the plate.
- **After that, a patch sticks only by a press.** It sticks exactly when it missed, the palm passes
  over it, the bread has had under six seconds on the wall, and it hasn't fallen. A press changes
  nothing in the dough, and makes a sound exactly when it sticks something.
- **A patch peels when its load exceeds its grip, and only then.** The two are compared ten
  times a second. A patch that has peeled never sticks again.
- **The *On the wall* figure is 0% exactly when the bread has fallen.** Otherwise it's the
  percentage of patches that are stuck, rounded down, but at least 1%.
- **Loads go by share, and grips by area and moisture.** The stuck patches carry exactly the bread's
  weight. Each carries a part in proportion to its share times its *leverage*, which is how hard the
  bread pulls at that place, to within a milligram. So if none peels, their grips add up to at least
  that weight. Grip is 12.5 mg a square millimeter at 40% water, and grows in proportion to area and
  to moisture. So a fresh patch of up to 6 mm can hold twice its own weight.
- **Work tightens the dough and rest relaxes it,** until it's fully tight or fully slack. On the
  bench, it tightens with each pat, each fingerprint and each tick of a pull, and relaxes with each
  tick in which it isn't pulled. Water and flour do neither.
- **A fingertip that touches the dough presses a print and makes a sound,** unless the dough is taut.
  Then it's silent and changes nothing. Telling when dough is taut is only tested.
- **A press within 12 mm of an old print's middle, wherever that is now, is on that print.** It
  tightens the dough and is heard, but no new print is counted. Any other press of a fingertip on
  dough that isn't taut makes one new print, and no touch takes one away. It's only tested that a
  press on an old print dents the dough as any other does, and that the prints which are counted are
  the ones that are drawn.
- **Dough stops growing at about 31 cm.** This is checked as it moves: on the bench, in the swing
  and in the oven, it's measured and drawn in until it measures 31.4 cm or less. The measuring is
  only tested, and the dough can really be about a centimeter longer.
- **A bread is lost to the coals exactly when no patch of it is left on the wall.** From then on it
  can only be served as lost and 100% charred, whether you take it out or wait. While any patch
  holds, you can take the bread out, which changes none of its dough. It's judged by its figures,
  and is never called lost.
- **A lost bread that reaches the plate by itself starts a one-second pause,** and no other bread
  does. Only *New dough* cuts it short. That the main button waits for it is only tested.
- **The seconds count only time on the wall.** They stop when the bread falls or is on the plate,
  and never go back for the same bread.
- **Any bread that isn't lost can be put back, and goes back exactly as it was taken out:** in the
  same place and shape, with the same patches stuck, missed and peeled, and at the same count of
  seconds. Putting it back makes no sound or puff. A lost bread can't be put back.
- **The dough doesn't change on the plate.** Neither waiting nor being put back changes any patch's
  thickness, moisture, heat, steam or browning, or the fingerprints.
- **A bread that didn't fall gets a good name exactly when its doughy and charred figures add up to
  50% or less.** Otherwise it's "Warm dough" if it's over 50% doughy, "Charcoal" if it's over 50%
  charred, and "Worst of both" if it's neither. Which good name it gets depends on its figures, its
  fingerprints and its slap, as `deserves` in `rules/verdict.stet` lists them. The name fits for as
  long as it's on the plate.

These are only tested too:

- The motion, which is in floating point: that quick pulls spring back and slow ones stay, that
  tight dough resists, that swinging makes a teardrop, and that the bread sags.
- What's fed to the rules: each patch's area and leverage, the wall's heat, whether a gesture is a
  pat, a pull or letting go of a swing, and that the fingerprints last from the bench to the oven.
  That a press anywhere on the dough touches it, except while it's resting under the cloth.
- How fast the force fills and empties, that aiming builds none, and the heat that's shown.
- That the patches which stick are the nearest to the middle, that a hard slap widens the bread, and
  that loose dough bakes at 250 °C. Each has a proved rule, but measuring the distances and passing
  those rules' answers on is only tested.
- Which patches are under the palm, and that dough is no thinner once it has been pressed on.
- That a bread lies clear of the sides and the coals, however it's aimed and spread.
- That the main button's bread moves and bakes as it did before slaps had a force, until its first
  patch peels. Five breads are compared with figures from that game.
- That a bread which is put back goes on to move, bake and peel exactly like one that was left in.
- The *Put it back* button itself: where it's shown, the focus, a double click, the butter, that the
  page doesn't scroll or the picture jolt, and that the menu ticks each name.
- That the force meter's needle stays off its names, what the advice says, and that it stays below a
  bread on the wall.
- That swinging tightens the dough, and that it relaxes while it hangs still.
- That the longest dough hangs without shaking, and fits on the wall above the coals.
- How fast dough warms and browns, what water and flour do, and how deep a fingerprint is.
- That a falling bread is seen to drop, and reaches the plate if you press nothing. That its smoke
  and sound come once, and that the menu ticks only that bread.
- The figures for blisters, dough and char. They go by area, to the nearest percent, so a bread
  that's 100% charred may still have a speck that isn't.
- That fingerprints bake flat and dark, and that each of the eleven breads can be made by its
  recipe, with a clean slap.
- That the second half of a double click or tap does nothing, on the main button or behind the menu,
  and that a quick second key doesn't either.
- That after a graphics reset, the picture and the figures are those of a game that had none.
- The controls, the other figures and the picture. The rules decide how far each patch rises and
  browns, but the painter blends neighboring patches and chooses the outline of each blister.

The sounds run during the tests, but nobody has listened to them.

## Choices that the brief left open

- Dough never tears. It stops growing at about 31 cm, which is as much as the wall can take. There
  it's taut, so no pull, swing or sag makes it longer. Pats spread it less and less as it nears
  that length, even if it's a narrow strip.
- Taut dough takes no fingerprints, since it would crumple. That begins at 31.3 cm, so dough that's
  shown as 31 cm may take a few more, as may taut dough that has been left to shrink a little.
- A print's middle is that of the patch nearest the press that made it. A dent pushes the dough
  around it aside, and old prints with it.
- Dough may fold over itself, as when a pull is dragged in circles. The fold stays, and each layer
  bakes and grips as if it were alone.
- Dough that's swung low may dip into the coals unharmed. The hand goes no lower than leaves it
  hanging just above them, so full-size dough can be aimed up but not down.
- A swing is brisk when the hand moves sideways at over 9 cm a second, which the arrow keys manage.
  One quick drag to the side builds a little force too.
- A bread that would spread too near the coals or a side lands further in, and the heat that's shown
  allows for that. It's the heat for letting go, to the nearest degree.
- While at least half of a bread is on the wall, its edge stops short of the sides and the coals.
- A hard slap widens full-size dough by the usual 3%, though it gets no longer.
- The palm is as wide as it is on the bench, and sticks whatever it overlaps, even if its middle is
  off the bread. Dough is stuck where it hangs.
- The text beside a bread that has been put back can't be selected until it's out again, so that the
  second half of a double click doesn't take the focus from the main button.
- Enter works the main button as it goes down and Space as it's let go, so the keys' half second
  counts from then.
- A click outside the menu is guarded just as *Back to the kitchen* is. Only a press within 48 pixels
  of the first can be its second half, so one that's further off works at once.
- *New dough* throws any bread away unjudged, even during its fall.
- Areas are measured to a hundredth of a square millimeter, up to 400 mm² for a patch.
- Water and flour change a patch's moisture, but not its weight. Only the oven dries it otherwise.
- A fingertip leaves dough about a quarter as thick, so a print in very thick dough chars only if
  it's patted out afterward.
- Time stands still while the menu is open or the tab is hidden, and so does a lost bread's second.
  A press that begins in that second does nothing, however long it's held.
- If the browser resets its graphics, the picture comes back by itself as soon as it can be drawn.
  The game goes on meanwhile, with the same bread.
- Only the menu outlasts a reload.

## Limits

- The grip warning goes by the whole bread. A round of three pats is warned from the start, though
  it holds for 25 seconds, and one with a floured top peels before it's warned.
- At 320 pixels wide, the main button moves between steps.
- In high contrast, the needle, the bars and the color keys vanish, though the figures can be read.
- The browser says which taps on the main button are double, and no real phone has been tried.

## The code

| In `site/src` | What it does |
|-|-|
| `rules/` | The rules above, in whole numbers |
| `motion/` | The springy sheet of triangles |
| `kitchen/` | The four scenes, which join the sheet to the rules |
| `crust/` | The bread's pixels |
| `engine.stet` | Runs those four folders as Wasm |
| `paint/` | The rest of the canvas |
| `views/`, `app.stet` | The markup |
| `game.stet`, `sounds.stet` | The page's state and its sound |
| `controls.stet`, `presses/` | Its input, and the presses that it ignores |

The page uses Stet's look, icons and dialog. It leaves out `widgets/shortcuts`, which runs a command
for each key press, since the only keys here are ones that are held and let go.
