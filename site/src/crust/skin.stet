// The shapes that blisters will take. The rules say how far each patch rises, and this only rounds
// that rise into domes.
import random
import ../kitchen/naan { Naan }
import ../motion/mesh
import ../motion/vector { Vector }
import ./raster { pixels_per_mm }

// What a fully risen blister adds to a pixel. `scorch` is greatest where it stands nearest the
// fire.
pub data Texel { slope_x: F32 = 0.0, slope_y: F32 = 0.0, scorch: F32 = 0.0 }

data Blister { middle: Vector, radius: F64, scorch: F64 }

// `places` has where each of the mesh's points is among the texels.
pub type Skin { pub readonly places: List<Vector>, texels: List<Texel> }

pub fn Skin.smooth() -> Skin {
  Skin { places: mesh.disc.map(point => (point + Vector(1.1, 1.1)) * 170.0), texels: [] }
}

pub fn Skin.blistered(naan: Naan) -> Skin {
  places = naan.sheet.points.map(point => point * pixels_per_mm)
  var skin = Skin { places, texels: List.filled(raster.width * raster.height, Texel {}) }
  for blister in scatter_blisters(naan) { skin.emboss(blister) }
  skin
}

pub fn Skin.is_smooth(self) -> Bool { @texels.is_empty() }

pub fn Skin.at(self, x: u16, y: u16) -> Texel {
  if @is_smooth() { Texel {} } else { @texels[Int(y) * raster.width + x] }
}

// Tries large blisters first, and then fits smaller ones between them. Thicker dough makes larger
// ones, and they keep clear of dough that's too thin to rise.
fn scatter_blisters(naan: Naan) -> List<Blister> {
  var rng = random.new(naan.dough.patches.sum(piece => piece.area))
  thin_places = thin_places_of(naan)
  var blisters = List<Blister>()
  for attempt in 0..600 {
    index = rng.below(mesh.patches.size)
    middle = naan.sheet.patch(index).middle()
    var radius = (2.0 + min(naan.thickness(index), 6.0)) * (0.9 + 190.0 / F64(70 + attempt))
    radius = min(radius, clearance(middle, naan.sheet.points[mesh.rim_start..]) + 1.0)
    radius = min(radius, clearance(middle, thin_places))
    is_crowded =
      blisters.any(other => other.middle.distance_to(middle) < 0.85 * (other.radius + radius))
    if radius > 2.0 and not is_crowded {
      blisters.push(Blister {
        middle,
        radius,
        scorch: 0.12 + 0.5 * rng.float().powi(2) + radius / 26.0,
      })
    }
  }

  blisters
}

fn thin_places_of(naan: Naan) -> List<Vector> {
  var places = List<Vector>()
  for i, piece in naan.dough.patches {
    if piece.gauge() == :thin { places.push(naan.sheet.patch(i).middle()) }
  }

  places
}

fn clearance(place: Vector, others: [Vector]) -> F64 {
  others.map(other => other.distance_to(place)).min() else F64.infinity()
}

fn Skin.emboss(edit self, blister: Blister) {
  middle = blister.middle * pixels_per_mm
  radius = blister.radius * pixels_per_mm * 1.4
  for y in pixel(middle.y - radius, raster.height)..pixel(middle.y + radius, raster.height) {
    for x in pixel(middle.x - radius, raster.width)..pixel(middle.x + radius, raster.width) {
      offset = lopsided((Vector(F64(x), F64(y)) - middle) / radius, middle)
      inside = max(1.0 - offset.dot(offset), 0.0)
      edit texel = @texels[y * raster.width + x]
      texel.slope_x -= F32(offset.x * inside * (0.9 + blister.scorch))
      texel.slope_y -= F32(offset.y * inside * (0.9 + blister.scorch))
      texel.scorch += F32(inside * inside * blister.scorch)
    }
  }
}

// Bends a circle a little, in a way that depends on where it is. It still fits inside a radius
// of 1.
fn lopsided(offset: Vector, place: Vector) -> Vector {
  offset * 1.15 + Vector((4.0 * offset.y + place.x).sin(), (3.0 * offset.x + place.y).sin()) * 0.13
}

fn pixel(place: F64, limit: Size) -> Int { place.ceil().to_int_clamped(0, limit) }
