// Judges a finished bread.
import ./dough { Dough }
import ./patch { Patch, golden }
import ./slap { Slap, band_of }

pub type Percent = Int where 0 <= it <= 100

// Each is a percentage of the bread's area. One patch can count toward several.
pub data Tasting {
  blistered: Percent = 0,
  doughy: Percent = 0,
  charred: Percent = 0,
  thin: Percent = 0,
}

pub fn Tasting.of(dough: Dough) -> Tasting {
  Tasting {
    blistered: percent(dough, piece => piece.rise() >= 40),
    doughy: percent(dough, piece => piece.browning < golden * 3 / 10),
    charred: percent(dough, piece => piece.browning > golden * 22 / 10),
    thin: percent(dough, piece => piece.gauge() == :thin),
  }
}

fn percent(dough: Dough, passes: fn(Patch) -> Bool) -> Int {
  claim 0 <= result <= 100

  whole = dough.patches.sum(piece => piece.area)
  part = dough.patches.sum(piece => if passes(piece) { piece.area } else { 0 })
  (part * 100 + whole / 2) / whole
}

pub type Verdict =
  | classic
  | pride
  | leopard
  | pillow
  | signature
  | cracker
  | flatbread
  | raw
  | burnt
  | lopsided
  | fallen

pub fn judge(tasting: Tasting, prints: Int, has_fallen: Bool, slap: Slap) -> Verdict {
  // A bread is praised exactly when it didn't fall, and no more than half of it is spoiled.
  claim is_praise(result) == (not has_fallen and tasting.doughy + tasting.charred <= 50)

  // A fault is only named if the bread has it.
  claim (result is :fallen) == has_fallen
  claim if not has_fallen { deserves(result, tasting, prints, slap) }

  if has_fallen { return :fallen }
  if tasting.doughy > 50 { return :raw }
  if tasting.charred > 50 { return :burnt }
  if tasting.doughy + tasting.charred > 50 { return :lopsided }
  if tasting.thin >= 40 { return :cracker }
  if prints >= 5 { return :signature }
  if tasting.blistered < 40 { return :flatbread }
  if tasting.charred >= 10 { return :leopard }
  if tasting.doughy >= 10 { return :pillow }
  is_masterly = slap.was_let_go and band_of(slap.force) == :clean and slap.degrees >= 410
  if is_masterly { :pride } else { :classic }
}

spec fn is_praise(name: Verdict) -> Bool {
  name is :classic | :pride | :leopard | :pillow | :signature | :cracker | :flatbread
}

// What each name tells the baker. Only one fits any bread that didn't fall.
spec fn deserves(name: Verdict, tasting: Tasting, prints: Int, slap: Slap) -> Bool {
  is_edible = tasting.doughy + tasting.charred <= 50
  is_soft = is_edible and tasting.thin < 40
  is_plain_naan = is_soft and prints < 5 and tasting.blistered >= 40
  is_just_right = is_plain_naan and tasting.charred < 10 and tasting.doughy < 10
  is_well_slapped = slap.was_let_go and 40 <= slap.force <= 60 and slap.degrees >= 410
  match name {
    :classic => is_just_right and not is_well_slapped
    :pride => is_just_right and is_well_slapped
    :leopard => is_plain_naan and tasting.charred >= 10
    :pillow => is_plain_naan and tasting.charred < 10 and tasting.doughy >= 10
    :signature => is_soft and prints >= 5
    :cracker => is_edible and tasting.thin >= 40
    :flatbread => is_soft and prints < 5 and tasting.blistered < 40
    :raw => tasting.doughy > 50
    :burnt => tasting.charred > 50 and tasting.doughy <= 50
    :lopsided => not is_edible and tasting.doughy <= 50 and tasting.charred <= 50
    :fallen => false
  }
}
