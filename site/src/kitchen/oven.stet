// The third scene, in which the bread sags, bakes and, if it's left too long, peels off the wall.
import ../motion/mesh
import ../motion/sheet { Bounds, Forces, Pin, Sheet, ticks_per_second }
import ../motion/vector { Vector, ramp }
import ../rules/patch { Heat, degree, dough_weight }
import ../rules/slap { Force, Slap }
import ../rules/wall { Leverage }
import ./kitchen { Move }
import ./naan { Naan }
import ./stage
import ./touches { Tool }

const gravity = 1500.0
const ticks_per_bake = ticks_per_second / 10

// Even the softest slap spreads a bread by this much, and the wall's margin has room for it.
const least_splat = splat_of(0)

// A wild slap can throw a bread's edge past that margin, and a loose edge can droop past it. So
// these stop it, for as long as most of the bread is on the wall.
const wall_edges = Bounds {
  left: 1.0,
  top: 1.0,
  right: stage.width - 1.0,
  bottom: stage.coals_top - 1.0,
}

const air_heat: Heat = 250 * degree

// Dough slides down the wall for this long, until it has set.
const setting_seconds = 4.0

// Dough that missed the wall can be pressed on for this long.
const pressing_seconds = 6

pub type Oven {
  pub readonly slap: Slap,
  // Whether each patch is on the wall.
  pub readonly stuck: List<Bool>,
  // Whether it has never been on. A patch that's neither stuck nor missed has peeled.
  pub readonly missed: List<Bool>,
  // Where the palm is, while it's pressing.
  pub readonly palm: Vector? = none,
  // Where each point touches the wall.
  anchors: List<Vector>,
  // The ticks since the slap, and how many of them the bread has spent on the wall.
  ticks: Int = 0,
  ticks_on_wall: Int = 0,
}
  claim @stuck.size == mesh.patches.size and @missed.size == @stuck.size
  claim every i, is_stuck in @stuck { not (is_stuck and @missed[i]) }
  claim @has_fallen() or @ticks_on_wall == @ticks
  // The seconds on the wall keep time until the bread has fallen, and then they stand still.
  claim every method {
    @seconds() == if old @has_fallen() { old @seconds() } else { @ticks / ticks_per_second }
  }
  claim every method { @slap == old @slap }
  // Only a tick or a press can change which patches are on the wall.
  claim every method except [tick, make, press] { @stuck == old @stuck }

pub spec fn has_peeled(oven: Oven, index: Int) -> Bool {
  not oven.stuck[index] and not oven.missed[index]
}

pub spec fn is_same_but_for_palm(before: Oven, after: Oven) -> Bool {
  identical(after, Oven { ..before, palm: none })
}

// The patches are baked and then weighed at every sixth tick, which is ten times a second.
spec fn has_just_baked(oven: Oven) -> Bool { oven.ticks % 6 == 0 }

// What a tick may do to the steam. A patch gains some if it's baked where steam can be trapped, and
// otherwise keeps what it has.
pub spec fn steams_where_allowed(before: Naan, after: Naan, oven: Oven) -> Bool {
  after.dough.patches.size == before.dough.patches.size and every i, now in after.dough.patches {
    was = before.dough.patches[i]
    is_trapped = has_just_baked(oven) and patch.allows_steam_at(was, now.area)
    if is_trapped { now.steam > was.steam } else { now.steam == was.steam }
  }
}

// What a tick may do to the wall, given the bread as it left it. A patch peels if it's weighed and
// its load exceeds its grip, and otherwise stays as it was.
pub spec fn peels_by_load(before: Oven, after: Oven, naan: Naan) -> Bool {
  if naan.dough.patches.size != before.stuck.size { return false }
  loads = wall.loads(naan.dough, before.stuck, leverages(before.stuck, naan.sheet))
  is_weighed = has_just_baked(after)
  after.ticks == before.ticks + 1
    and after.missed == before.missed
    and every i, was_stuck in before.stuck {
      after.stuck[i]
        == (was_stuck and not (is_weighed and loads[i] > wall.grip(naan.dough.patches[i])))
    }
}

// Whether a move brings the palm over a patch. A drag covers all the way from where it last was.
spec fn passes_over(move: Move, palm: Vector?, bread: Sheet, index: Int) -> Bool {
  match move {
    :press(_, place) => is_under_palm(bread, index, place, place)
    :drag(place) => palm is some(last) and is_under_palm(bread, index, last, place)
    else => false
  }
}

// What a move may do to the wall. In the first six seconds, and unless the bread has fallen, it
// sticks the missed patches that the palm passes over. Every other patch stays as it was.
pub spec fn sticks_by_palm(before: Oven, after: Oven, bread: Sheet, move: Move) -> Bool {
  is_in_time = before.seconds() < 6 and before.stuck.has(true)
  after.ticks == before.ticks
    and after.seconds() == before.seconds()
    and every i, was_missed in before.missed {
      is_pressed_on = is_in_time and was_missed and passes_over(move, before.palm, bread, i)
      after.stuck[i] == (before.stuck[i] or is_pressed_on)
        and after.missed[i] == (was_missed and not is_pressed_on)
    }
}

// As many patches have stuck as the force calls for, and the rest have missed.
pub spec fn has_just_been_slapped(oven: Oven) -> Bool {
  count = if oven.slap.force < 40 { 1600 + 20 * oven.slap.force } else { 2400 }
  oven.seconds() == 0
    and oven.stuck.count(is_stuck => is_stuck) == count
    and every i, is_stuck in oven.stuck { oven.missed[i] == not is_stuck }
}

// Slaps the bread on the wall, in whatever shape it had been swung to.
pub fn Oven.new(edit naan: Naan, force: Force, was_let_go: Bool) -> Oven {
  claim result.slap == Slap { force, degrees: landing_degrees(old naan.sheet, force), was_let_go }
  claim has_just_been_slapped(result)
  claim identical(naan.dough, old naan.dough)

  degrees = landing_degrees(naan.sheet, force)
  splat = splat_on(naan.sheet, force)
  naan.sheet.give(1.0)
  naan.sheet.move_by(onto_wall(naan.sheet, splat))
  for i in 0..mesh.patches.size { naan.sheet.spread(i, splat) }
  middle = naan.sheet.middle()
  anchors = naan.sheet.points.map(point => middle.toward(point, splat))
  stuck = slap.sticks(distances_from_middle(naan.sheet), force)
  Oven {
    slap: Slap { force, degrees, was_let_go },
    stuck,
    missed: stuck.map(is_stuck => not is_stuck),
    anchors,
  }
}

fn splat_of(force: Force) -> F64 { F64(1000 + slap.widening(force)) / 1000.0 }

// What a slap multiplies this bread's size by. A hard one takes it no further than full size.
fn splat_on(bread: Sheet, force: Force) -> F64 {
  max(min(splat_of(force), sheet.longest / bread.length()), least_splat)
}

// In micrometers.
fn distances_from_middle(bread: Sheet) -> List<Int> {
  middle = bread.middle()
  List.filled_by(
    mesh.patches.size,
    i => (1000.0 * bread.patch(i).middle().distance_to(middle)).to_int_clamped(),
  )
}

// How far a bread has to be moved to be clear of the oven's sides and its coals, once it's spread.
fn onto_wall(bread: Sheet, splat: F64) -> Vector {
  middle = bread.middle()
  box = sheet.bounds_of(bread.points.map(point => point + (point - middle) * (splat - least_splat)))
  margin = stage.wall_margin
  Vector(
    max(margin - box.left, 0.0) + min(stage.width - margin - box.right, 0.0),
    max(min(stage.coals_top - margin - box.bottom, 0.0), margin - box.top),
  )
}

// The wall's heat where a bread's middle would land.
pub fn landing_degrees(bread: Sheet, force: Force) -> Int {
  degrees_at(bread.middle() + onto_wall(bread, splat_on(bread, force))).round().to_int_clamped()
}

// A bread has fallen as soon as its last patch lets go, though it's still in view for a while.
pub fn Oven.has_fallen(self) -> Bool { not @stuck.has(true) }

// It's left to fall well out of sight, so that there's a moment to see what has happened.
pub fn is_in_coals(naan: Naan) -> Bool { naan.sheet.bounds().top > 2.0 * stage.height }

pub fn Oven.seconds(self) -> Int { @ticks_on_wall / ticks_per_second }

// The percentage of the patches that are on the wall.
pub fn Oven.stuck_percent(self) -> Int {
  // It's rounded down, but it's 0 only if none is.
  spec count = @stuck.count(is_stuck => is_stuck)
  claim (result == 0) == @has_fallen()
  claim if 0 < count < 24 { result == 1 } else { 24 * result <= count < 24 * (result + 1) }

  if @has_fallen() { return 0 }
  max(100 * @stuck.count(is_stuck => is_stuck) / @stuck.size, 1)
}

// The percentage of the bread's grip that its weight is using up.
pub fn Oven.strain_percent(self, naan: Naan) -> Int {
  var grip = 0
  for i, piece in naan.dough.patches {
    if @stuck[i] { grip += wall.grip(piece) }
  }

  100 * dough_weight / max(grip, dough_weight)
}

// The seconds that are left in which to press it on, or 0 if no press could stick anything.
pub fn Oven.seconds_to_press(self) -> Int {
  spec could_stick = @seconds() < 6 and @stuck.has(true) and @missed.has(true)
  claim result == if could_stick { 6 - @seconds() } else { 0 }

  if @has_fallen() or not @missed.has(true) { return 0 }
  max(pressing_seconds - @seconds(), 0)
}

// Returns whether the move stuck anything. It's always the palm, whichever tool was chosen.
pub fn Oven.make(edit self, bread: Sheet, move: Move) -> Bool {
  claim sticks_by_palm(old self, self, bread, move)
  claim result == (@stuck != old @stuck)

  last = @palm.take()
  match move {
    :press(_, place) => @press(bread, place, place)
    :drag(place) => last is some(from) and @press(bread, from, place)
    else => false
  }
}

// Ends a press, so that no later drag sweeps the bread from where the palm was left.
pub fn Oven.lift_palm(edit self) { @palm = none }

fn Oven.press(edit self, bread: Sheet, from: Vector, to: Vector) -> Bool {
  @palm = to
  if @seconds_to_press() == 0 { return false }
  pressed = List.filled_by(@missed.size, i => @missed[i] and is_under_palm(bread, i, from, to))

  // Dough sticks where it hangs. Drawing it back to where it would have landed would thin it.
  for point, hold in holds_of(@stuck) {
    if hold == 0.0 { @anchors[point] = bread.points[point] }
  }

  @stuck = List.filled_by(pressed.size, i => @stuck[i] or pressed[i])
  @missed = List.filled_by(pressed.size, i => @missed[i] and not pressed[i])
  pressed.has(true)
}

fn is_under_palm(bread: Sheet, index: Int, from: Vector, to: Vector) -> Bool {
  bread.patch(index).middle().distance_to_line(from, to) < Tool.hand.radius
}

pub fn Oven.tick(edit self, edit naan: Naan) {
  claim peels_by_load(old self, self, naan)
  claim steams_where_allowed(old naan, naan, self)

  if not @has_fallen() { @ticks_on_wall += 1 }
  @ticks += 1
  fence = if @stuck_percent() >= 50 { some(wall_edges) } else { none }
  naan.tick(Forces { pins: @pins(), gravity, drag: 3.0, fence })
  @sag(edit naan)
  if @stuck.has(false) or naan.has_curled() { naan.curls = @curled(naan.curls) }
  if @ticks % ticks_per_bake == 0 {
    naan.dough.bake(heats(@stuck, naan.sheet))
    @stuck = wall.peel(naan.dough, @stuck, leverages(@stuck, naan.sheet))
  }
}

// For each point, the fraction of the patches around it that are stuck.
fn holds_of(stuck: [Bool]) -> List<F64> {
  mesh.at_points(i => if stuck[i] { 1.0 } else { 0.0 })
}

fn Oven.pins(self) -> List<Pin> {
  holds = holds_of(@stuck)
  List.filled_by(holds.size, point => Pin {
    point,
    place: @anchors[point],
    strength: 0.02 * holds[point],
  })
}

// Soft dough slides, and the thick and low parts slide furthest.
fn Oven.sag(edit self, edit naan: Naan) {
  softness = ramp(F64(@ticks) / F64(ticks_per_second), setting_seconds, 0.0)
  if softness == 0.0 { return }
  box = naan.sheet.bounds()
  thicknesses = mesh.at_points(i => min(naan.thickness(i), 8.0))
  for point, thickness in thicknesses {
    lowness = (@anchors[point].y - box.top) / box.height()
    @anchors[point].y += softness * (0.01 + lowness * (0.05 + 0.004 * thickness))
  }

  naan.sheet.give(0.05 * softness)
}

// A loose patch stands a little further out than its neighbors, so a long flap curls the most.
fn Oven.curled(self, curls: [F64]) -> List<F64> {
  mesh.at_points(i => if @stuck[i] { 0.0 } else { 0.92 * mesh.patches[i].mean_of(curls) + 2.2 })
}

// The wall is 350 °C at the top, and 450 °C by the coals.
fn degrees_at(place: Vector) -> F64 { 350.0 + 100.0 * place.y / stage.coals_top }

fn heats(stuck: [Bool], bread: Sheet) -> List<Heat> {
  // Loose dough is heated only by the air, at 250 °C.
  claim result.size == stuck.size
  claim every i, heat in result {
    if stuck[i] { 350_000 <= heat <= 450_000 } else { heat == 250_000 }
  }

  var found = List<Heat>()
  for i, is_stuck in stuck {
    degrees = degrees_at(bread.patch(i).middle()).to_int_clamped(350, 450)
    found.push(if is_stuck { degrees * degree } else { air_heat })
  }

  found
}

// A hanging bread pulls hardest at its top, and wherever it has already begun to peel.
fn leverages(stuck: [Bool], bread: Sheet) -> List<Leverage> {
  box = bread.bounds()
  holds = holds_of(stuck)
  var found = List<Leverage>()
  for i, corners in mesh.patches {
    height = (box.bottom - bread.patch(i).middle().y) / box.height()
    looseness = 3.0 - holds[corners.a] - holds[corners.b] - holds[corners.c]
    found.push((100.0 + 130.0 * height.powi(3) + 25.0 * looseness).to_int_clamped(1, 1000))
  }

  found
}
