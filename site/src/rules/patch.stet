// One small piece of the dough. Everything here is a whole number, so that it can be proved.

pub const dough_weight = 120_000
pub const least_share = 20
pub const most_area = 40_000

// A weight in milligrams. A milligram of risen dough fills a cubic millimeter.
pub type Share = Int where least_share <= it <= dough_weight

// An area in hundredths of a square millimeter.
pub type Area = Int where 1 <= it <= most_area

// Thickness is in nanometers, which is fine enough that rounding never hides a stretch.
pub const millimeter = 1_000_000

// Heat is in thousandths of a degree Celsius.
pub const degree = 1000

pub type Heat = Int where 0 <= it <= 600 * degree

// Moisture is in thousandths of the dough's own weight.
pub const fresh_moisture = 400
const floured_moisture = 240
const soaked_moisture = 600

// Thinner dough lets its steam out, and thicker dough is too heavy for steam to lift.
const thinnest_blister = 2 * millimeter
const thickest_blister = 6 * millimeter
const driest_blister = 250
const boiling_point = 100 * degree
const browning_point = 140 * degree

// The browning of a crust that's just right.
pub const golden = 10_000

pub type Gauge = thin | right | thick

pub type Patch {
  pub readonly share: Share,
  pub readonly area: Area,
  // The water that's in the dough, and the steam that's trapped in its blister, in micrograms.
  pub readonly water: Int,
  pub readonly steam: Int = 0,
  pub readonly heat: Heat = 25 * degree,
  // The degrees by which the patch has passed its browning point, added up for every tenth of a
  // second. They count double for thin dough, which has no crumb to soak up the heat.
  pub readonly browning: Int = 0,
}
  claim @water >= 0 and @steam >= 0
  claim every method { @share == old @share }
  claim every method except [bake] { @steam == old @steam }

pub fn Patch.new(share: Share, area: Area) -> Patch {
  claim result.steam == 0

  Patch { share, area, water: share * fresh_moisture }
}

// Thickness is never stored, so it can't disagree with the share and the area.
pub fn Patch.thickness(self) -> Int {
  // Thickness times area is the share's volume, to the nearest nanometer below.
  claim result * @area <= @share * 100_000_000 < (result + 1) * @area

  @share * 100 * millimeter / @area
}

pub fn Patch.gauge(self) -> Gauge {
  if @thickness() < thinnest_blister { return :thin }
  if @thickness() > thickest_blister { :thick } else { :right }
}

pub fn Patch.moisture(self) -> Int { @water / @share }

// How far its blister has risen, where 100 is as far as fresh dough can. It slows as it swells.
pub fn Patch.rise(self) -> Int {
  claim @steam > 0 or result == 0

  // Steam that weighs a thousandth of the patch lifts it, and 3% makes a proper blister.
  claim if @steam >= @share { result > 0 }
  claim (result >= 40) == (@steam >= 30 * @share)

  160 * @steam / (@steam + 90 * @share)
}

pub proof fn more_steam_never_lowers_a_blister(less: Patch, more: Patch) {
  require less.share == more.share and less.steam <= more.steam
  claim less.rise() <= more.rise()

  prove less.rise() < 160
}

pub fn Patch.stretch_to(edit self, area: Area) {
  claim identical(self, Patch { ..old self, area })
  claim if area > old @area { @thickness() < old @thickness() }
  claim @thickness() > 0

  @area = area
}

// Water raises the moisture and flour lowers it, but each only so far.
pub fn Patch.change_moisture(edit self, change: i16) {
  claim identical(self, Patch { ..old self, water: @water })

  @water = (@moisture() + change).clamp(floured_moisture, soaked_moisture) * @share
}

// The brief's rule for blisters, with its limits written out so that it shares none with the code.
pub spec fn allows_steam(patch: Patch) -> Bool {
  is_2_to_6_mm_thick = 2 * patch.area <= 100 * patch.share <= 6 * patch.area
  is_2_to_6_mm_thick and patch.water >= 250 * patch.share and patch.heat >= 100_000
}

// The same rule, for a patch that's stretched to this area before it's baked.
pub spec fn allows_steam_at(patch: Patch, area: Area) -> Bool {
  allows_steam(Patch { ..patch, area })
}

// Bakes the patch for a tenth of a second.
pub fn Patch.bake(edit self, oven: Heat) {
  claim @share == old @share and @area == old @area
  claim if allows_steam(old self) { @steam > old @steam } else { @steam == old @steam }

  // Two seconds of that are always enough to lift it.
  claim if allows_steam(old self) { 20 * (@steam - old @steam) >= @share }

  // Steam comes only from the patch's own water.
  claim @water + @steam <= old @water + old @steam

  // It can't get hotter than its oven, and char never fades.
  claim @heat <= max(old @heat, oven) and @browning >= old @browning

  boiled = @boiling_water()
  if @gauge() == :right and @moisture() >= driest_blister { @steam += boiled }
  @water -= boiled
  @browning += max(@heat - browning_point, 0) / degree * (if @gauge() == :thin { 2 } else { 1 })
  @heat += (oven - @heat) / @tenths_to_warm()
}

fn Patch.boiling_water(self) -> Int {
  if @heat < boiling_point { return 0 }
  (@water * (@heat / degree - 90)).ceil_div(50_000)
}

// In tenths of a second. Thick dough is slow to warm, and so is wet dough.
fn Patch.tenths_to_warm(self) -> Int { 20 + @thickness() / 1000 * (@moisture() + 200) / 12_000 }
