// How hot the oven is, on its wall and off it.
import ../motion/sheet { Sheet }
import ../motion/vector { Vector }
import ../rules/patch { Heat, degree }
import ./stage

const air_heat: Heat = 250 * degree

// The wall is 350 °C at the top, and 450 °C by the coals.
pub fn degrees_at(place: Vector) -> F64 { 350.0 + 100.0 * place.y / stage.coals_top }

pub fn heats(stuck: [Bool], bread: Sheet) -> List<Heat> {
  // Loose dough is heated only by the air, at 250 °C.
  claim result.size == stuck.size
  claim every i, heat in result {
    if stuck[i] { 350_000 <= heat <= 450_000 } else { heat == 250_000 }
  }

  var found = List<Heat>()
  for i, is_stuck in stuck {
    degrees = degrees_at(bread.patch(i).middle()).to_int_clamped(350, 450)
    found.push(if is_stuck { degrees * degree } else { air_heat })
  }

  found
}

test "the wall is hotter toward the coals" {
  stuck = List.filled(2400, true)
  expect heats(stuck, Sheet(Vector(240.0, 40.0), 1.0))[0] == 360 * degree
  expect heats(stuck, Sheet(Vector(240.0, 336.0), 1.0))[0] == 440 * degree
}
