// The bread as the page needs it in order to draw it.
import random
import ../kitchen/naan { Naan }
import ../motion/mesh
import ../motion/sheet { bounds_of, triangle_at }
import ../motion/vector { Vector }
import ./raster { Image, pixels_per_mm }
import ./shading { Look }
import ./surface

pub data Picture { image: Image, outline: List<Vector>, prints: List<Mark>, garnish: List<Mark> }

// Something that lies on a patch, and turns with it.
pub data Mark { place: Vector, angle: F64 }

// Bread that has curled away from the wall droops in this direction.
const droop = Vector(-0.15, 0.55)

pub fn Picture.new(naan: Naan, look: Look) -> Picture {
  places = List.filled_by(mesh.disc.size, i => naan.sheet.points[i] + droop * naan.curls[i])
  points = in_pixels(places)
  samples = surface.samples(naan, look.skin)
  var image = Image.covering(bounds_of(points))
  for corners in mesh.patches {
    shape = triangle_at(points, corners)
    image.fill(shape, samples[corners.a], samples[corners.b], samples[corners.c], look)
  }

  var prints = List<Mark>()
  for index in naan.prints { prints.push(mark_on(places, index)) }
  garnish = if look.is_buttered and not look.shows_map { scatter(places) } else { List<Mark>() }
  Picture { image, outline: places[mesh.rim_start..], prints, garnish }
}

fn scatter(places: [Vector]) -> List<Mark> {
  var rng = random.new(1), marks = List<Mark>()
  for _ in 0..90 {
    marks.push(mark_on(places, rng.below(mesh.patches.size * 3 / 4)))
  }

  marks
}

fn mark_on(places: [Vector], index: Int) -> Mark {
  shape = triangle_at(places, mesh.patches[index])
  Mark { place: shape.middle(), angle: (shape.b.y - shape.a.y).atan2(shape.b.x - shape.a.x) }
}

// The rim is painted a little too wide, so that clipping it leaves a smooth edge.
fn in_pixels(points: [Vector]) -> List<Vector> {
  var scaled = points.map(point => point * pixels_per_mm)
  rim = points[mesh.rim_start..]
  for i in 0..rim.size {
    along = rim[(i + 1) % rim.size] - rim[(i + rim.size - 1) % rim.size]
    scaled[mesh.rim_start + i] -= along.perpendicular().direction() * 1.6
  }

  scaled
}
