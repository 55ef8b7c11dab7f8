// What the page says about each kind of bread.
import ../rules/verdict { Verdict }

pub table title(verdict: Verdict) -> Str {
  :classic   => "Tandoori classic"
  :pride     => "Baker's pride"
  :leopard   => "Leopard spots"
  :pillow    => "Soft pillow"
  :signature => "Signed by the baker"
  :cracker   => "Nearly a papad"
  :flatbread => "Plain flatbread"
  :raw       => "Warm dough"
  :burnt     => "Charcoal"
  :lopsided  => "Worst of both"
  :fallen    => "Lost to the coals"
}

pub table remark(verdict: Verdict) -> Str {
  :classic   => "Blistered, golden and cooked through. Somebody fetch the dal."
  :pride     => "One clean slap, right down by the coals, and baked to perfection."
  :leopard   => "Smoky and spotted, and taken out just in time."
  :pillow    => "Pale and tender, and still a little doughy in places."
  :signature => "Your fingerprints are all over this one."
  :cracker   => "Too thin to hold its steam, so it snaps where it should tear."
  :flatbread => "It trapped little steam, but it'll still mop a plate."
  :raw       => "Most of it never cooked. Pat it thinner, or leave it in longer."
  :burnt     => "It held on to the wall far longer than was good for it."
  :lopsided  => "Raw and burnt parts together spoil most of it. Pat it more evenly."
  :fallen    => "Its weight beat its grip. Thick dough drops at once, and dry bread in the end."
}

pub table recipe(verdict: Verdict) -> Str {
  :classic   => "Pat it evenly, slap it with the button, and bake it for twenty seconds."
  :pride     => "Pat it evenly, let go with a clean force at 410 °C or more, and bake for twenty seconds."
  :leopard   => "Hold your nerve until it starts to char."
  :pillow    => "Take it out while it's still a little doughy."
  :signature => "Leave five fingerprints or more."
  :cracker   => "Pat and rest until it's thin, and bake it briefly."
  :flatbread => "Flour it all over, and watch its grip."
  :raw       => "Be far too impatient."
  :burnt     => "Wait until the very last moment."
  :lopsided  => "Pat one off-center spot thirty times, wet it all, and bake for twenty seconds."
  :fallen    => "Slap on a whole ball, or just walk away."
}
