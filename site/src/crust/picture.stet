// The bread as the page needs it in order to draw it.
import ../kitchen/naan { Naan }
import ../motion/mesh
import ../motion/sheet { bounds_of, triangle_at }
import ../motion/vector { Vector }
import ./raster { Image, pixels_per_mm }
import ./shading { Look }
import ./surface

pub data Picture { image: Image, outline: List<Vector> }

pub fn Picture.new(naan: Naan, look: Look) -> Picture {
  points = in_pixels(naan.sheet.points)
  samples = surface.samples(naan, look.skin)
  var image = Image.covering(bounds_of(points))
  for corners in mesh.patches {
    shape = triangle_at(points, corners)
    image.fill(shape, samples[corners.a], samples[corners.b], samples[corners.c], look)
  }

  Picture { image, outline: naan.sheet.points[mesh.rim_start..] }
}

// The rim is painted a little too wide, so that clipping it leaves a smooth edge.
fn in_pixels(points: [Vector]) -> List<Vector> {
  var scaled = points.map(point => point * pixels_per_mm)
  rim = points[mesh.rim_start..]
  for i in 0..rim.size {
    along = rim[(i + 1) % rim.size] - rim[(i + rim.size - 1) % rim.size]
    scaled[mesh.rim_start + i] -= along.perpendicular().direction() * 1.6
  }

  scaled
}
