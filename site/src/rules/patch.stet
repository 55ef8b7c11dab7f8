// One small piece of the dough. Everything here is a whole number, so that it can be proved.

pub const dough_weight = 120_000
pub const least_share = 20
pub const most_area = 40_000

// A weight in milligrams. A milligram of risen dough fills a cubic millimeter.
pub type Share = Int where least_share <= it <= dough_weight

// An area in hundredths of a square millimeter.
pub type Area = Int where 1 <= it <= most_area

// Thickness is in nanometers, which is fine enough that rounding never hides a stretch.
pub const millimeter = 1_000_000

pub type Patch { pub readonly share: Share, pub readonly area: Area }

pub fn Patch.new(share: Share, area: Area) -> Patch { Patch { share, area } }

// Thickness is never stored, so it can't disagree with the share and the area.
pub fn Patch.thickness(self) -> Int { @share * 100 * millimeter / @area }

pub fn Patch.stretch_to(edit self, area: Area) {
  claim identical(self, Patch { ..old self, area })
  claim if area > old @area { @thickness() < old @thickness() }
  claim @thickness() > 0

  @area = area
}
