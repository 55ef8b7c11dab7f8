// Paints the bread itself, with its shadow.
import browser
import ../kitchen/naan { Naan }
import ../motion/mesh
import ../motion/sheet { bounds_of, triangle_at }
import ../motion/vector { Vector }
import ./pen { Pen, lay, new_layer, trace_line }
import ./raster { pixels_per_mm }
import ./shading { Look }
import ./surface { Sample }

// The pixels that the bread is painted in, and a canvas to carry them to the stage.
pub type Easel { image: ImageData, layer: Pen }

pub fn Easel.new() -> Easel {
  Easel { image: ImageData(raster.width, raster.height), layer: new_layer() }
}

pub fn Easel.paint(self, pen: Pen, naan: Naan, look: Look) {
  points = naan.sheet.points
  @fill(in_pixels(points), surface.samples(naan), look)

  trace_line(pen, points[mesh.rim_start..])
  cast_shadow(pen)
  pen.save()
  pen.clip()
  lay(pen, @layer)
  pen.restore()
}

fn Easel.fill(self, points: [Vector], samples: [Sample], look: Look) {
  @image.data.update((edit pixels) => {
    pixels.fill(0)
    for corners in mesh.patches {
      shape = triangle_at(points, corners)
      raster.fill(
        edit pixels,
        shape,
        samples[corners.a],
        samples[corners.b],
        samples[corners.c],
        look,
      )
    }
  })

  box = bounds_of(points)
  @layer.put_image_data(@image, 0, 0, box.left, box.top, box.width() + 2.0, box.height() + 2.0)
}

// The rim is painted a little too wide, so that clipping it leaves a smooth edge.
fn in_pixels(points: [Vector]) -> List<Vector> {
  var scaled = points.map(point => point * pixels_per_mm)
  rim = points[mesh.rim_start..]
  for i in 0..rim.size {
    along = rim[(i + 1) % rim.size] - rim[(i + rim.size - 1) % rim.size]
    scaled[mesh.rim_start + i] -= along.perpendicular().direction() * 1.6
  }

  scaled
}

fn cast_shadow(pen: Pen) {
  pen.save()
  pen.shadow_color = "rgb(18 6 0 / 0.7)"
  pen.shadow_blur = 18
  pen.shadow_offset_x = 5
  pen.shadow_offset_y = 8
  pen.fill_style = "#8a6a44"
  pen.fill()
  pen.restore()
}
