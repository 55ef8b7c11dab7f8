// The whole ball of dough, as patches. It knows their sizes, but not where they are.
import ./patch { Area, Gauge, Heat, Patch, dough_weight, least_share }
import ./shares

pub const most_tightness = 1000

pub type Tightness = Int where 0 <= it <= most_tightness

pub type Dough { pub readonly patches: List<Patch>, pub readonly tightness: Tightness = 0 }
  // No dough is ever made or lost.
  claim @patches.sum(patch => patch.share) == dough_weight
  // Nor does any pass from one patch to another.
  claim every method { keeps_shares(old @patches, @patches) }

// Makes a patch for each area. Each gets the least share, and the rest goes by their bulk.
pub fn Dough.new(areas: [Area], bulks: [Int]) -> Dough {
  require areas.size == bulks.size and areas.size * least_share <= dough_weight
  require bulks.sum() > 0 and bulks.all(bulk => bulk >= 0)

  extras = shares.split(dough_weight - areas.size * least_share, bulks)
  var patches = List<Patch>()
  for i, extra in extras { patches.push(Patch(least_share + extra, areas[i])) }

  Dough { patches }
}

// The percentages of a dough's area that are thin, right and thick.
pub data GaugePercents { thin: Int, right: Int, thick: Int }

pub fn GaugePercents.at(self, gauge: Gauge) -> Int {
  match gauge {
    :thin => @thin
    :right => @right
    :thick => @thick
  }
}

pub fn Dough.gauge_percents(self) -> GaugePercents {
  claim result.thin + result.right + result.thick == 100

  var thin = 0, right = 0, thick = 0
  for piece in @patches {
    match piece.gauge() {
      :thin => thin += piece.area
      :right => right += piece.area
      :thick => thick += piece.area
    }
  }

  percents = shares.split(100, [thin, right, thick])
  GaugePercents { thin: percents[0], right: percents[1], thick: percents[2] }
}

pub spec fn keeps_shares(before: [Patch], after: [Patch]) -> Bool {
  after.size == before.size and every i, patch in after { patch.share == before[i].share }
}

pub fn Dough.stretch_to(edit self, areas: [Area]) {
  require areas.size == @patches.size
  claim every i, patch in @patches { patch.area == areas[i] }
  claim every i, before in old @patches {
    if areas[i] > before.area { @patches[i].thickness() < before.thickness() }
  }

  for i, area in areas { @patches[i].stretch_to(area) }
}

pub spec fn has_tightened(before: Dough, after: Dough) -> Bool {
  after.tightness > before.tightness or after.tightness == most_tightness
}

pub spec fn has_relaxed(before: Dough, after: Dough) -> Bool {
  after.tightness < before.tightness or after.tightness == 0
}

pub fn Dough.work(edit self, effort: Size) {
  claim identical(@patches, old @patches) and @tightness >= old @tightness
  claim if effort > 0 { has_tightened(old self, self) }

  @tightness = min(@tightness + effort, most_tightness)
}

pub fn Dough.rest(edit self, ease: Size) {
  claim identical(@patches, old @patches) and @tightness <= old @tightness
  claim if ease > 0 { has_relaxed(old self, self) }

  @tightness = max(@tightness - ease, 0)
}

pub fn Dough.change_moisture(edit self, index: Int, change: i16) {
  @patches[index].change_moisture(change)
}

// Bakes for a tenth of a second, given how hot the oven is at each patch.
pub fn Dough.bake(edit self, heats: [Heat]) {
  require heats.size == @patches.size
  claim every i, before in old @patches {
    (@patches[i].steam > before.steam) == patch.allows_steam(before)
  }

  claim every i, before in old @patches { @patches[i].steam >= before.steam }

  for i, heat in heats { @patches[i].bake(heat) }
}
