// The bread as the page needs it in order to draw it.
import random
import ../kitchen/naan { Naan }
import ../motion/mesh
import ../motion/sheet { bounds_of, triangle_at }
import ../motion/vector { Vector }
import ./raster { Image, pixels_per_mm }
import ./shading { Look }
import ./surface

pub data Picture {
  image: Image,
  outline: List<Vector>,
  // The outline of the shadow that loose dough casts on the wall. It's empty if none is loose.
  shadow: List<Vector>,
  prints: List<Mark>,
  garnish: List<Mark>,
}

// Something that lies on a patch, and turns with it.
pub data Mark { place: Vector, angle: F64 }

// For each millimeter that dough has curled away from the wall, it droops by this much, and is
// drawn in by this part of the way to the bread's middle.
const droop = Vector(-0.05, 0.13)
const foreshortening = 0.0013

// Its shadow falls away from the lamp, and spreads out so that it shows on every side.
const shadow_fall = Vector(0.22, 0.3)
const shadow_spread = 0.6

pub fn Picture.new(naan: Naan, look: Look) -> Picture {
  places = curled_places(naan)
  points = in_pixels(places)
  samples = surface.samples(naan, look.skin)
  var image = Image.covering(bounds_of(points))
  for corners in mesh.patches {
    shape = triangle_at(points, corners)
    image.fill(shape, samples[corners.a], samples[corners.b], samples[corners.c], look)
  }

  var prints = List<Mark>()
  for index in naan.prints { prints.push(mark_on(places, index)) }
  garnish = if look.is_buttered and not look.shows_map { scatter(places) } else { List<Mark>() }
  Picture { image, outline: places[mesh.rim_start..], shadow: shadow_of(naan), prints, garnish }
}

fn curled_places(naan: Naan) -> List<Vector> {
  middle = naan.sheet.middle()
  List.filled_by(mesh.disc.size, i => {
    point = naan.sheet.points[i]
    point + (droop + (middle - point) * foreshortening) * naan.curls[i]
  })
}

fn shadow_of(naan: Naan) -> List<Vector> {
  if not naan.has_curled() { return [] }
  middle = naan.sheet.middle()
  List.filled_by(mesh.disc.size - mesh.rim_start, i => {
    (point, curl) = (naan.sheet.points[mesh.rim_start + i], naan.curls[mesh.rim_start + i])
    point + (shadow_fall + (point - middle).direction() * shadow_spread) * curl
  })
}

fn scatter(places: [Vector]) -> List<Mark> {
  var rng = random.new(1), marks = List<Mark>()
  for _ in 0..90 {
    marks.push(mark_on(places, rng.below(mesh.patches.size * 3 / 4)))
  }

  marks
}

fn mark_on(places: [Vector], index: Int) -> Mark {
  shape = triangle_at(places, mesh.patches[index])
  Mark { place: shape.middle(), angle: (shape.b.y - shape.a.y).atan2(shape.b.x - shape.a.x) }
}

// The rim is painted a little too wide, so that clipping it leaves a smooth edge.
fn in_pixels(points: [Vector]) -> List<Vector> {
  var scaled = points.map(point => point * pixels_per_mm)
  rim = points[mesh.rim_start..]
  for i in 0..rim.size {
    along = rim[(i + 1) % rim.size] - rim[(i + rim.size - 1) % rim.size]
    scaled[mesh.rim_start + i] -= along.perpendicular().direction() * 1.6
  }

  scaled
}
