# Slap the Naan

This is a game for people who love bread. You stretch a springy round of dough, slap it on the wall
of a tandoor, and watch your thick and thin spots blister differently. One ball can end as any of
eleven breads, and the *Menu* has their recipes and remembers which you've made. It's a web page on
a 2D canvas, written in Stet.

## Bake your first naan

You need Stet, and Node 22.15 or later. Run this, and open the address that it prints.

    stet run --watch

1. **Pat it.** Click your way around the ball twice, with seven clicks a lap, about halfway between
   its middle and its edge. You can also drag to pull it, press in fingerprints, dab on water or
   flour, and relax tight dough with *Rest it*.
2. **Swing it.** Press the main button, which reads *Lift it to the oven*, and then *Slap it on the
   wall*. Another time, drag from side to side to make a teardrop and build force, and let go to
   slap.
3. **Bake it.** Press *Take it out* at twenty seconds. If you leave it much longer, it dries, peels
   and falls in the coals.
4. **Eat it.** The plate reads "Tandoori classic". You can butter it, save a picture, or *Put it
   back* for a little longer. *Show thickness on the naan* reveals why it baked as it did.

Without a pointer, Tab to the picture. The arrow keys move your hand, and Space presses. Hold Space
while you use the arrows to drag, and let it go to slap.

The tests' baker can make much the same naan without a browser:

    $ stet eval site/src/kitchen/baker.tests 'verdict_in(slapped_by_button(hung(patted())), 20.0)'
    verdict_in(slapped_by_button(hung(patted())), 20.0) => classic

## What's proved

`stet prove` proves these rules. The dough is 120,000 mg, shared among 2,400 triangular *patches*,
and the game moves in *ticks*, 60 to a second.

**The dough**

- Each patch keeps its whole-number share through a whole game, and the shares add up to the ball's
  weight. A patch that's given more area always gets thinner.
- On the bench, the dough tightens with each pat, each print that's pressed, new or old, and each
  tick of a pull, and relaxes with any other tick, until it's fully tight or slack. Water and flour
  do neither.
- A fingertip that touches taut dough is silent and changes nothing. On other dough it's heard, and
  makes one new print unless it's within 12 mm of an old print's middle, wherever that is now. No
  touch takes a print away.
- Dough stops growing at about 31 cm. This is checked at every tick until it's on the plate, by
  drawing it in until it measures 31.4 cm or less.

**The wall**

- Letting go slaps with the swing's force, from 0 to 100, and the main button with 50. The force and
  the wall's heat are kept all the way to the plate.
- A *soft* slap, under 40, sticks 1,600 patches and 20 more for each point, and the rest have
  *missed*. A *clean* one, from 40 to 60, or a *hard* one sticks them all.
- After that, a patch sticks exactly when it missed, the palm passes over it, and the bread has had
  under six seconds on the wall and hasn't fallen. A press changes nothing in the dough, and is
  heard exactly when it sticks something.
- There's no steam before the slap. A patch is then baked ten times a second, and turns some of its
  own water into steam exactly when it's 2 to 6 mm thick, holds at least 25% of its weight in water
  and has reached 100 °C. The steam stays. A patch with none doesn't rise, two seconds of steaming
  always lift it, and more never lowers it.
- The stuck patches carry exactly the bread's weight, and loose ones carry none. To within a
  milligram, a stuck one's load goes by its share times its *leverage*, which is how hard the bread
  pulls there. Its grip is 12.5 mg a square millimeter at 40% water, in proportion to area and
  moisture, so a fresh patch of up to 6 mm can hold twice its weight.
- Loads and grips are compared ten times a second. A patch peels exactly when its load exceeds its
  grip, and never sticks again. If none peels, the grips add up to at least the bread's weight.
- *On the wall* is the percentage of patches that are stuck, rounded down, but it's 0% only when
  none is. The seconds count only time on the wall, and never go back for the same bread.

**The plate**

- A bread has fallen, and is "Lost to the coals", exactly when no patch is left on the wall. It can
  then only be served as lost and 100% charred, whether you take it out or wait.
- Only a lost bread reaches the plate by itself. That starts a one-second *reading pause*, which
  only *New dough* cuts short.
- A bread can be put back, as often as you like, exactly when it isn't lost. It returns with no
  sound or puff, in the same place and shape, with the same patches stuck, missed and peeled, and at
  the same second. From being taken out until then, its dough and its prints don't change.
- A bread that didn't fall is judged afresh each time, and gets a good name exactly when its doughy
  and charred figures add up to 50% or less. Otherwise it's "Warm dough" if it's over 50% doughy,
  "Charcoal" if it's over 50% charred, and "Worst of both" if it's neither.
- The good name goes by its figures, prints and slap, as `deserves` in `rules/verdict.stet` lists.
  "Baker's pride" is a "Tandoori classic" that was let go with a clean force at 410 °C or more.

## What's only tested

    stet test --scripts  # This needs Chromium and Python 3.
    slow/gpu_crash.sh    # This really crashes Chromium's GPU, which test/ only imitates.

- The motion is only tested, since it's in floating point. Quick pulls spring back and slow ones
  stay, tight dough resists, swinging makes a teardrop, the longest dough hangs still, and a bread
  sags or is seen to drop. Checksums of five breads notice a change in how they move or bake.
- So is what's fed to the rules: each patch's area and leverage, the wall's heat, the dough's length
  and whether it's taut, which gesture was made, what a press touches, and that the prints last from
  the bench to the oven.
- So are the speed of warming and browning, what water and flour do, and the figures for blisters,
  dough and char. Each recipe is tested with a clean slap, and a bread that's put back is compared
  with one that was left in.
- So is the whole page: that ticks keep time, that your presses reach the rules, and that it shows
  and plays what they decide. Nor is it proved that the game can't crash or hang.
- The finer rules below aren't proved, so tests are their only check. Three have a proved function,
  whose inputs and use are only tested: which patches a soft slap sticks, how far a slap widens a
  bread, and the air's heat.

## The finer rules

**On the bench**

- A press anywhere on the dough touches it, except while it's resting under the cloth.
- Dough never tears. It may fold over itself, and then each layer bakes and grips as if it were
  alone.
- Pats spread it less as it nears full size, even if it's a narrow strip. It's taut from 31.3 cm, so
  dough that's shown as 31 cm, or has shrunk a little, may take a few more prints.
- A fingertip leaves dough about a quarter as thick, even on an old print, and pushes the dough and
  prints around it aside. A print's middle is that of the nearest patch, and each one that's counted
  is drawn. It bakes flat and dark, though in very thick dough only if it's patted out afterward.
- Water and flour change a patch's moisture, but not its weight. Otherwise only the oven dries it.

**In the swing**

- Swinging tightens the dough, and hanging still relaxes it.
- A sideways drag of over 9 cm a second, which the arrow keys manage, builds force even if there's
  just one. The meter fills in about three seconds, and empties in about four.
- Dragging up or down aims, and builds no force. The hand stops where the dough hangs just above the
  coals, so full-size dough can only be aimed up. Dough that's swung into the coals is unharmed.
- The wall is hotter toward the coals. A bread that would spread too near them or a side lands
  further in, and the heat that's shown is for where letting go would land it, to the nearest
  degree.

**On the wall**

- A soft slap sticks the patches nearest the middle. A soft or clean one widens the bread by 3%, and
  a hard one by up to 15%, though never past full size. Full-size dough is widened by the 3%, and
  gets no longer.
- Loose dough, whether it missed or peeled, is heated only by the air, at 250 °C.
- The palm is as wide as on the bench, and sticks whatever it overlaps, even if its middle is off
  the bread. Dough is stuck where it hangs, so it gets no thinner.
- While at least half of a bread is stuck, its edge stops short of the sides and the coals, and the
  advice stays below it.

**On the plate**

- The figures go by area, to the nearest percent, so a bread that's 100% charred may have a speck
  that isn't.
- The menu ticks every name that reaches the plate. *New dough* always works at once, and throws any
  bread away unjudged, even during its fall.
- *Put it back* isn't a new slap, so the picture doesn't jolt. It switches *Garlic butter* off, and
  hands the focus to the main button without scrolling. A lost bread's plate has no such button.
- A lost bread's smoke and sound come once.

**Presses that are ignored**

- A double click or tap on the main button, on *Put it back* or to close the menu does no more than
  a single one. For that reason, the text beside a bread that has been put back can't be selected.
- However a press closes the menu, the next is its second half only if it begins within 48 pixels
  and less than half a second later.
- A press on the main button that begins or ends in the reading pause does nothing, so that a late
  one can't throw the verdict away.
- Enter works the main button as it goes down, and Space as it's let go. A press of either that
  begins there less than half a second later does nothing, however long it's held, and doesn't
  lengthen the wait. Clicks and taps don't wait, and *Put it back* ends the wait.

**The page**

- Time stands still while the menu is open or the tab is hidden, and so does the reading pause.
- The force meter's needle never covers its names.
- If the browser resets its graphics, the game goes on, and the picture comes back as soon as it can
  be drawn.
- Only the menu outlasts a reload.

## Limits

- The grip warning goes by the whole bread. A round of three pats is warned from the start, though
  it holds for 25 seconds, and one with a floured top peels before it's warned.
- At 320 pixels wide, the main button moves between steps.
- In high contrast, the needle, the bars and the color keys vanish, though the figures can be read.
- The browser says which taps on the main button are double, and no real phone has been tried.
- Stet's pages are experimental, and this one has only been tried in Chromium. The sounds run during
  the tests, but nobody has listened to them.
- Dough can really be about a centimeter longer than it measures. A patch's area is measured to a
  hundredth of a square millimeter, up to 400 mm².
- The rules decide how far each patch rises and browns, but the painter blends neighboring patches
  and chooses the outline of each blister.

## The code

| In `site/src` | What it has |
|-|-|
| `rules/` | The rules for patches, slaps, the wall and verdicts, in whole numbers |
| `motion/` | The springy sheet of triangles |
| `kitchen/` | The four scenes, which join the sheet to the rules. Start at `kitchen.stet` |
| `crust/` | The bread's pixels |
| `engine.stet` | The entry to those four folders, which run as Wasm |
| `paint/` | The rest of the canvas |
| `app.stet`, `views/` | The markup |
| `game.stet`, `sounds.stet` | The page's state and its sound |
| `controls.stet` | The hand, which a mouse, a finger or the keys move over the picture |
| `presses/` | The reasons to ignore a press on the main button, behind the menu or after *Put it back* |
| `page_tests/` | The page's tests, by subject. The other tests are beside their code |

The page uses Stet's look, icons and dialog. It leaves out `widgets/shortcuts`, which runs a command
for each key press, since the only keys here are ones that are held and let go.
