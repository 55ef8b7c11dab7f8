// The last scene, in which the bread is judged and buttered.
import ../motion/mesh
import ../rules/patch { Heat, degree }
import ../rules/verdict { Tasting, Verdict, judge }
import ./naan { Naan }

const coals_heat: Heat = 600 * degree

pub data Plate { verdict: Verdict, is_buttered: Bool = false }

pub fn Plate.new(edit naan: Naan, has_fallen: Bool = false) -> Plate {
  if has_fallen {
    heats = List.filled(mesh.patches.size, coals_heat)
    while Tasting.of(naan.dough).charred < 100 {
      for _ in 0..50 { naan.dough.bake(heats) }
    }
  }

  naan.curls.fill(0.0)
  Plate { verdict: judge(Tasting.of(naan.dough), naan.prints.size, has_fallen) }
}
