// The last scene, in which the bread is judged.
import ../motion/mesh
import ../motion/sheet { Sheet }
import ../rules/patch { Heat, degree }
import ../rules/slap { Slap }
import ../rules/verdict { Tasting, Verdict, judge }
import ./naan { Naan }
import ./oven { Oven }
import ./stage

const coals_heat: Heat = 600 * degree

// Where a bread was taken from, and how it hung there. On the plate it slides and lies flat, so
// this is what lets it go back exactly as it was.
pub data Spot { oven: Oven, sheet: Sheet, curls: List<F64> }

pub fn Spot.new(take oven: Oven, naan: Naan) -> Spot {
  oven.lift_palm()
  Spot { oven, sheet: naan.sheet, curls: naan.curls }
}

// A bread that fell is fished out of the coals, but not before it has burned all over.
pub fn serve(edit naan: Naan, has_fallen: Bool, slap: Slap) -> Verdict {
  if has_fallen {
    naan.sheet.move_by(stage.middle - naan.sheet.bounds().middle())
    heats = List.filled(mesh.patches.size, coals_heat)
    while Tasting.of(naan.dough).charred < 100 {
      for _ in 0..100 { naan.dough.bake(heats) }
    }
  }

  naan.curls.fill(0.0)
  judge(Tasting.of(naan.dough), naan.prints.size, has_fallen, slap)
}
