// Judges a finished bread.
import ./dough { Dough }
import ./patch { Patch, golden }

// Each is a percentage of the bread's area. One patch can count toward several.
pub data Tasting { blistered: Int = 0, doughy: Int = 0, charred: Int = 0, thin: Int = 0 }

pub fn Tasting.of(dough: Dough) -> Tasting {
  Tasting {
    blistered: percent(dough, piece => piece.rise() >= 40),
    doughy: percent(dough, piece => piece.browning < golden * 3 / 10),
    charred: percent(dough, piece => piece.browning > golden * 22 / 10),
    thin: percent(dough, piece => piece.gauge() == :thin),
  }
}

fn percent(dough: Dough, passes: fn(Patch) -> Bool) -> Int {
  whole = dough.patches.sum(piece => piece.area)
  part = dough.patches.sum(piece => if passes(piece) { piece.area } else { 0 })
  (part * 100 + whole / 2) / whole
}

pub type Verdict =
  | classic
  | leopard
  | pillow
  | signature
  | cracker
  | flatbread
  | raw
  | burnt
  | fallen

pub fn judge(tasting: Tasting, prints: Int, has_fallen: Bool) -> Verdict {
  // A bread that nobody could eat is never praised.
  claim if has_fallen or tasting.doughy > 50 or tasting.charred > 50 {
    result is :fallen | :raw | :burnt
  }

  if has_fallen { return :fallen }
  if tasting.doughy > 50 { return :raw }
  if tasting.charred > 50 { return :burnt }
  if tasting.thin >= 40 { return :cracker }
  if prints >= 5 { return :signature }
  if tasting.blistered < 40 { return :flatbread }
  if tasting.charred >= 10 { return :leopard }
  if tasting.doughy >= 10 { :pillow } else { :classic }
}

test "a tasting goes by area" {
  // At 120 mg each, these are 1, 3 and 12 mm thick, and make up a half, a sixth and a third.
  areas: List<patch.Area> =
    List.filled(100, 12_000) + List.filled(100, 4000) + List.filled(800, 1000)
  var bread = Dough(areas, List.filled(1000, 1))
  for _ in 0..200 { bread.bake(List.filled(1000, 400 * patch.degree)) }
  expect Tasting.of(bread) == Tasting { blistered: 17, doughy: 33, charred: 50, thin: 50 }
}
