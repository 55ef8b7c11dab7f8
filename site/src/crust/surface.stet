// Turns a bread's patches into what's needed to paint it: a sample of its surface at each point.
import ../kitchen/naan { Naan }
import ../motion/mesh
import ../motion/sheet { triangle_at }
import ../motion/vector { Vector, ramp }
import ../rules/patch { Patch }
import ./skin { Skin }

pub data Sample {
  // Where this bit of dough is in its textures, in pixels.
  u: F64,
  v: F64,
  slope_x: F64,
  slope_y: F64,
  thickness: F64,
  // From -1 where it has been floured to 1 where it's soaked.
  dampness: F64,
  // These are 1 for a full blister, and for a crust that's just right.
  rise: F64,
  browning: F64,
  // From 0 in the open to 1 in the crease beside loose dough.
  shadow: F64 = 0.0,
}

pub Sample is vector

pub fn samples(naan: Naan, skin: Skin) -> List<Sample> {
  patches = naan.dough.patches
  thicknesses = mesh.at_points(i => min(naan.thickness(i), 30.0))
  dampnesses = mesh.at_points(i => dampness_of(patches[i]))
  rises = mesh.at_points(i => F64(patches[i].rise()) / 100.0)
  brownings = mesh.at_points(i => (F64(patches[i].browning) / F64(patch.golden)).pow(0.8))
  slopes = slopes_of(naan.sheet.points, heights_of(thicknesses, rises, naan.curls))
  shadows = shadows_of(naan)
  List.filled_by(mesh.disc.size, point => Sample {
    u: skin.places[point].x,
    v: skin.places[point].y,
    slope_x: slopes[point].x,
    slope_y: slopes[point].y,
    thickness: thicknesses[point],
    dampness: dampnesses[point],
    rise: rises[point],
    browning: brownings[point],
    shadow: shadows[point],
  })
}

// Dough is in shadow where the dough around it stands further off the wall than it does.
fn shadows_of(naan: Naan) -> List<F64> {
  if not naan.has_curled() { return List.filled(mesh.disc.size, 0.0) }
  var around = copy naan.curls
  for _ in 0..5 {
    around = mesh.at_points(i => mesh.patches[i].mean_of(around))
  }

  List.filled_by(around.size, point => ramp(around[point] - naan.curls[point], 0.0, 3.5))
}

// Drying in the oven shouldn't look like flour, so this fades as the dough warms.
fn dampness_of(piece: Patch) -> F64 {
  coolness = ramp(F64(piece.heat / patch.degree), 150.0, 60.0)
  F64(piece.moisture() - patch.fresh_moisture) / 200.0 * coolness
}

// The rim is rounded off, and dents are deepened a little so that they catch the light.
fn heights_of(thicknesses: [F64], rises: [F64], curls: [F64]) -> List<F64> {
  List.filled_by(thicknesses.size, point => {
    outwardness = max(mesh.disc[point].length() - 0.8, 0.0) / 0.205
    height = 0.6 * thicknesses[point] + 5.0 * thicknesses[point].sqrt() + 3.0 * rises[point]
    height * (1.0 - outwardness * outwardness).sqrt() + curls[point]
  })
}

// Each point's slope is the mean of its patches' slopes, weighted by their areas.
fn slopes_of(points: [Vector], heights: [F64]) -> List<Vector> {
  var rises = List<Vector>(), areas = List<F64>()
  for corners in mesh.patches {
    shape = triangle_at(points, corners)
    sum = (shape.c - shape.b) * heights[corners.a]
      + (shape.a - shape.c) * heights[corners.b]
      + (shape.b - shape.a) * heights[corners.c]
    rises.push(sum.perpendicular() / 2.0)
    areas.push(shape.area().abs() + 0.01)
  }

  across = mesh.at_points(i => rises[i].x)
  down = mesh.at_points(i => rises[i].y)
  weights = mesh.at_points(i => areas[i])
  List.filled_by(points.size, point => Vector(across[point], down[point]) / weights[point])
}

test "an even ramp has the same slope everywhere" {
  points = mesh.disc.map(point => point * 100.0)
  slopes = slopes_of(points, points.map(point => 0.5 * point.x - 0.25 * point.y))
  expect slopes.all(slope => slope.distance_to(Vector(0.5, -0.25)) < 0.001)
}
