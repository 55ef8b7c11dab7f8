test "a tasting goes by area" {
  // At 120 mg each, these are 1, 3 and 12 mm thick, and make up a half, a sixth and a third.
  areas: List<patch.Area> =
    List.filled(100, 12_000) + List.filled(100, 4000) + List.filled(800, 1000)
  var bread = Dough(areas, List.filled(1000, 1))
  for _ in 0..200 { bread.bake(List.filled(1000, 400 * patch.degree)) }
  expect Tasting.of(bread) == Tasting { blistered: 17, doughy: 33, charred: 50, thin: 50 }
}

test "a tasting is rounded to the nearest percent" {
  (thin_area, expected) = each((13_299, 9), (13_300, 10))
  var areas: List<patch.Area> = List.filled(1000, 100)

  // The whole is 140,000, and only the first patch is thin, so 13,300 is nine and a half percent.
  areas[0] = thin_area
  for i in 1..=10 { areas[i] += 2680 }
  areas[1] += 13_300 - thin_area
  expect Tasting.of(Dough(areas, List.filled(1000, 1))).thin == expected
}

// Every patch is 3 mm thick.
fn even_bread() -> Dough { Dough(List.filled(100, 40_000), List.filled(100, 1)) }

test "dough counts as doughy below three tenths of golden, and as charred above 2.2 times" {
  var bread = even_bread()

  // An oven that's this cool browns by 1 in each tenth of a second, so it stops at every value.
  heats: List<patch.Heat> = List.filled(100, 141_500)
  edges = [(2999, 100, 0), (3000, 0, 0), (22_000, 0, 0), (22_001, 0, 100)]
  for (browning, doughy, charred) in edges {
    while bread.patches[0].browning < browning { bread.bake(heats) }
    tasting = Tasting.of(bread)
    expect (bread.patches[0].browning, tasting.doughy, tasting.charred)
      == (browning, doughy, charred)
  }
}

test "dough counts as blistered from a rise of 40" {
  var bread = even_bread()
  for (rise, blistered) in [(39, 0), (40, 100)] {
    while bread.patches[0].rise() < rise { bread.bake(List.filled(100, 120 * patch.degree)) }
    expect (bread.patches[0].rise(), Tasting.of(bread).blistered) == (rise, blistered)
  }
}

const by_button = Slap { force: 50, degrees: 397, was_let_go: false }

fn verdict_on(blistered: Int, doughy: Int, charred: Int, thin: Int, prints: Int) -> Verdict {
  judge(Tasting { blistered, doughy, charred, thin }, prints, false, by_button)
}

// Each pair of rows stands on either side of one threshold.
test verdict_on {
  100, 50, 0, 0, 0  => :pillow
  100, 51, 0, 0, 0  => :raw
  100, 0, 50, 0, 0  => :leopard
  100, 0, 51, 0, 0  => :burnt
  60, 0, 0, 39, 5   => :signature
  60, 0, 0, 40, 5   => :cracker
  0, 0, 0, 0, 4     => :flatbread
  0, 0, 0, 0, 5     => :signature
  39, 0, 10, 0, 0   => :flatbread
  40, 0, 10, 0, 0   => :leopard
  100, 10, 9, 0, 0  => :pillow
  100, 10, 10, 0, 0 => :leopard
  40, 9, 9, 39, 4   => :classic
  40, 10, 9, 39, 4  => :pillow
}

test "raw and charred dough count together" {
  (doughy, charred, expected) = each(
    (25, 25, Verdict.leopard),
    (26, 25, Verdict.lopsided),
    (50, 1, Verdict.lopsided),
    (1, 50, Verdict.lopsided),
    (50, 50, Verdict.lopsided),
    (50, 0, Verdict.pillow),
    (0, 50, Verdict.leopard),
    (51, 30, Verdict.raw),
    (30, 51, Verdict.burnt),
  )
  expect verdict_on(60, doughy, charred, 0, 0) == expected
}

test "neither fingerprints nor thinness redeem a bread that's mostly spoiled" {
  (thin, prints) = each((0, 0), (0, 28), (45, 0))
  expect verdict_on(60, 48, 35, thin, prints) == :lopsided
}

expect verdict_on(60, 20, 30, 0, 28) == :signature

fn verdict_by_slap(force: slap.Force, degrees: Int, was_let_go: Bool, charred: Int) -> Verdict {
  judge(Tasting { blistered: 100, charred }, 0, false, Slap { force, degrees, was_let_go })
}

test verdict_by_slap {
  40, 410, true, 9  => :pride
  60, 410, true, 0  => :pride
  39, 410, true, 0  => :classic
  61, 410, true, 0  => :classic
  50, 409, true, 0  => :classic
  50, 450, false, 0 => :classic
  50, 410, true, 10 => :leopard
}

test "the slap renames no bread but a classic" (
  tasting: Tasting,
  prints: u8,
  has_fallen: Bool,
  slapped: Slap,
) {
  plain = judge(tasting, prints, has_fallen, by_button)
  named = judge(tasting, prints, has_fallen, slapped)
  expect named == plain or (plain == :classic and named == :pride)
}
