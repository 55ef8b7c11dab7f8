// Decides which patches stay on the oven's wall. Loads and grips are both in milligrams.
import ./dough { Dough }
import ./patch { Patch, dough_weight }
import ./shares

// How much of the weight a patch's place throws on it, compared with the other patches.
pub type Leverage = Int where 1 <= it <= 1000

// Wide, damp dough grips best, so the grip fades as the bread dries.
pub fn grip(patch: Patch) -> Int {
  claim result >= 0

  // Rounded down, it's 12.5 mg a square millimeter at 40% water, and in proportion to both.
  spec exact = 125 * patch.area * (patch.water / patch.share)
  claim result * 400_000 <= exact < (result + 1) * 400_000

  // Fresh dough that has been patted out to 6 mm can always hold twice its own weight.
  claim if patch.water >= 400 * patch.share and 100 * patch.share <= 6 * patch.area {
    result >= 2 * patch.share
  }

  patch.area * patch.moisture() / 3200
}

// The patches that are stuck carry the whole bread between them.
pub fn loads(dough: Dough, stuck: [Bool], leverages: [Leverage]) -> List<Int> {
  require stuck.size == dough.patches.size and leverages.size == stuck.size
  claim result.size == stuck.size
  claim if stuck.has(true) { result.sum() == dough_weight }
  claim every i, load in result { load >= 0 and (stuck[i] or load == 0) }

  // They carry it in proportion to share times leverage, to within a milligram.
  spec pulls = pulls_on_wall(dough, stuck, leverages)
  claim every i, load in result {
    if stuck[i] {
      shares.is_rounding(load, dough_weight * pulls[i], pulls.sum())
    }
  }

  if not stuck.has(true) { return List.filled(stuck.size, 0) }
  bearings = List.filled_by(stuck.size, i => if stuck[i] {
    dough.patches[i].share * leverages[i]
  } else {
    0
  })

  shares.split(dough_weight, bearings)
}

spec fn pulls_on_wall(dough: Dough, stuck: [Bool], leverages: [Leverage]) -> [Int] {
  require stuck.size == dough.patches.size and leverages.size == stuck.size

  range_list(0, stuck.size)
    .map(i => if stuck[i] { dough.patches[i].share * leverages[i] } else { 0 })
}

// Returns which patches are still stuck once each load has been weighed against its grip.
pub fn peel(dough: Dough, stuck: [Bool], leverages: [Leverage]) -> List<Bool> {
  require stuck.size == dough.patches.size and leverages.size == stuck.size
  claim result.size == stuck.size

  // A patch peels when its load exceeds its grip, and only then.
  claim every i, load in loads(dough, stuck, leverages) {
    if stuck[i] { (not result[i]) == (load > grip(dough.patches[i])) }
  }

  // The bread never hangs by less grip than its weight: if nothing peels, the grips are enough.
  claim if stuck.has(true) and result == stuck { grips(dough, stuck).sum() >= dough_weight }

  // A patch that has peeled never sticks again.
  claim every i, is_stuck in result { stuck[i] or not is_stuck }

  borne = loads(dough, stuck, leverages)
  proof sums_keep_order(borne, grips(dough, stuck))
  List.filled_by(stuck.size, i => stuck[i] and borne[i] <= grip(dough.patches[i]))
}

spec fn grips(dough: Dough, stuck: [Bool]) -> [Int] {
  range_list(0, stuck.size).map(i => if stuck[i] { grip(dough.patches[i]) } else { 0 })
}

proof fn sums_keep_order(low: [Int], high: [Int]) {
  require low.size == high.size
  claim if (every i, item in low { item <= high[i] }) { low.sum() <= high.sum() }

  if low.size > 0 { sums_keep_order(low[1..], high[1..]) }
}
