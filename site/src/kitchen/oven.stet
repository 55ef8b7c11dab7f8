// The third scene, in which the bread sags, bakes and, if it's left too long, peels off the wall.
// This file has what's on the wall, how it got there and what a tick does. The rest is in oven/.
import ../motion/mesh
import ../motion/sheet { Bounds, Forces, Pin, Sheet, ticks_per_second }
import ../motion/vector { Vector, ramp }
import ../rules/patch { dough_weight }
import ../rules/slap { Force, Slap }
import ../rules/wall { Leverage }
import ./heat { heats }
import ./kitchen { Move }
import ./landing { landing_degrees, onto_wall, splat_on }
import ./naan { Naan }
import ./stage
import ./touches { Tool }

part oven/curling, oven/leverage, oven/palm, oven/sagging

const ticks_per_bake = ticks_per_second / 10

pub type Oven {
  pub readonly slap: Slap,
  // Whether each patch is on the wall.
  pub readonly stuck: List<Bool>,
  // Whether it has never been on. A patch that's neither stuck nor missed has peeled.
  pub readonly missed: List<Bool>,
  // Where the palm is, while it's pressing.
  pub readonly palm: Vector? = none,
  // Where each point touches the wall.
  anchors: List<Vector>,
  // The ticks since the slap, and how many of them the bread has spent on the wall.
  ticks: Int = 0,
  ticks_on_wall: Int = 0,
}
  claim @stuck.size == mesh.patches.size and @missed.size == @stuck.size
  claim every i, is_stuck in @stuck { not (is_stuck and @missed[i]) }
  claim @has_fallen() or @ticks_on_wall == @ticks
  // The seconds on the wall keep time until the bread has fallen, and then they stand still.
  claim every method {
    @seconds() == if old @has_fallen() { old @seconds() } else { @ticks / ticks_per_second }
  }
  claim every method { @slap == old @slap }
  // Only a tick or a press can change which patches are on the wall.
  claim every method except [tick, make, press] { @stuck == old @stuck }

pub spec fn has_peeled(oven: Oven, index: Int) -> Bool {
  not oven.stuck[index] and not oven.missed[index]
}

// A bread has fallen as soon as its last patch lets go, though it's still in view for a while.
pub fn Oven.has_fallen(self) -> Bool { not @stuck.has(true) }

// It's left to fall well out of sight, so that there's a moment to see what has happened.
pub fn is_in_coals(naan: Naan) -> Bool { naan.sheet.bounds().top > 2.0 * stage.height }

pub fn Oven.seconds(self) -> Int { @ticks_on_wall / ticks_per_second }

// The percentage of the patches that are on the wall.
pub fn Oven.stuck_percent(self) -> Int {
  // It's rounded down, but it's 0 only if none is.
  spec count = @stuck.count(is_stuck => is_stuck)
  claim (result == 0) == @has_fallen()
  claim if 0 < count < 24 { result == 1 } else { 24 * result <= count < 24 * (result + 1) }

  if @has_fallen() { return 0 }
  max(100 * @stuck.count(is_stuck => is_stuck) / @stuck.size, 1)
}

// For each point, the fraction of the patches around it that are stuck.
fn holds_of(stuck: [Bool]) -> List<F64> {
  mesh.at_points(i => if stuck[i] { 1.0 } else { 0.0 })
}

// As many patches have stuck as the force calls for, and the rest have missed.
pub spec fn has_just_been_slapped(oven: Oven) -> Bool {
  count = if oven.slap.force < 40 { 1600 + 20 * oven.slap.force } else { 2400 }
  oven.seconds() == 0
    and oven.stuck.count(is_stuck => is_stuck) == count
    and every i, is_stuck in oven.stuck { oven.missed[i] == not is_stuck }
}

// Slaps the bread on the wall, in whatever shape it had been swung to.
pub fn Oven.new(edit naan: Naan, force: Force, was_let_go: Bool) -> Oven {
  claim result.slap == Slap { force, degrees: landing_degrees(old naan.sheet, force), was_let_go }
  claim has_just_been_slapped(result)
  claim identical(naan.dough, old naan.dough)

  degrees = landing_degrees(naan.sheet, force)
  splat = splat_on(naan.sheet, force)
  naan.sheet.give(1.0)
  naan.sheet.move_by(onto_wall(naan.sheet, splat))
  for i in 0..mesh.patches.size { naan.sheet.spread(i, splat) }
  middle = naan.sheet.middle()
  anchors = naan.sheet.points.map(point => middle.toward(point, splat))
  stuck = slap.sticks(distances_from_middle(naan.sheet), force)
  Oven {
    slap: Slap { force, degrees, was_let_go },
    stuck,
    missed: stuck.map(is_stuck => not is_stuck),
    anchors,
  }
}

// In micrometers.
fn distances_from_middle(bread: Sheet) -> List<Int> {
  middle = bread.middle()
  List.filled_by(
    mesh.patches.size,
    i => (1000.0 * bread.patch(i).middle().distance_to(middle)).to_int_clamped(),
  )
}

// The patches are baked and then weighed at every sixth tick, which is ten times a second.
spec fn has_just_baked(oven: Oven) -> Bool { oven.ticks % 6 == 0 }

// What a tick may do to the steam. A patch gains some if it's baked where steam can be trapped, and
// otherwise keeps what it has.
pub spec fn steams_where_allowed(before: Naan, after: Naan, oven: Oven) -> Bool {
  after.dough.patches.size == before.dough.patches.size and every i, now in after.dough.patches {
    was = before.dough.patches[i]
    is_trapped = has_just_baked(oven) and patch.allows_steam_at(was, now.area)
    if is_trapped { now.steam > was.steam } else { now.steam == was.steam }
  }
}

// What a tick may do to the wall, given the bread as it left it. A patch peels if it's weighed and
// its load exceeds its grip, and otherwise stays as it was.
pub spec fn peels_by_load(before: Oven, after: Oven, naan: Naan) -> Bool {
  if naan.dough.patches.size != before.stuck.size { return false }
  loads = wall.loads(naan.dough, before.stuck, leverages(before.stuck, naan.sheet))
  is_weighed = has_just_baked(after)
  after.ticks == before.ticks + 1
    and after.missed == before.missed
    and every i, was_stuck in before.stuck {
      after.stuck[i]
        == (was_stuck and not (is_weighed and loads[i] > wall.grip(naan.dough.patches[i])))
    }
}

pub fn Oven.tick(edit self, edit naan: Naan) {
  claim peels_by_load(old self, self, naan)
  claim steams_where_allowed(old naan, naan, self)

  if not @has_fallen() { @ticks_on_wall += 1 }
  @ticks += 1
  naan.tick(@forces())
  @sag(edit naan)
  @curl(edit naan)
  if @ticks % ticks_per_bake == 0 {
    naan.dough.bake(heats(@stuck, naan.sheet))
    @stuck = wall.peel(naan.dough, @stuck, leverages(@stuck, naan.sheet))
  }
}
