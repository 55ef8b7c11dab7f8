// Where a slap will put a bread on the wall, and how far it will spread it. The swing shows this
// beforehand, and the oven begins with it.
import ../motion/sheet { Sheet }
import ../motion/vector { Vector }
import ../rules/slap { Force }
import ./heat { degrees_at }
import ./stage

// Even the softest slap spreads a bread by this much, and the wall's margin has room for it.
const least_splat = splat_of(0)

fn splat_of(force: Force) -> F64 { F64(1000 + slap.widening(force)) / 1000.0 }

// What a slap multiplies this bread's size by. A hard one takes it no further than full size.
pub fn splat_on(bread: Sheet, force: Force) -> F64 {
  max(min(splat_of(force), sheet.longest / bread.length()), least_splat)
}

// How far a bread has to be moved to be clear of the oven's sides and its coals, once it's spread.
pub fn onto_wall(bread: Sheet, splat: F64) -> Vector {
  middle = bread.middle()
  box = sheet.bounds_of(bread.points.map(point => point + (point - middle) * (splat - least_splat)))
  margin = stage.wall_margin
  Vector(
    max(margin - box.left, 0.0) + min(stage.width - margin - box.right, 0.0),
    max(min(stage.coals_top - margin - box.bottom, 0.0), margin - box.top),
  )
}

// The wall's heat where a bread's middle would land.
pub fn landing_degrees(bread: Sheet, force: Force) -> Int {
  degrees_at(bread.middle() + onto_wall(bread, splat_on(bread, force))).round().to_int_clamped()
}
