// How hard a bread is slapped on the wall, and what comes of that.

pub type Force = Int where 0 <= it <= 100

pub table Band | label: Str | least: Int {
  soft         | "Soft"     | 0
  clean        | "Clean"    | 40
  hard         | "Hard"     | 61
}

pub fn band_of(force: Force) -> Band {
  claim (result is :soft) == (force < 40) and (result is :hard) == (force > 60)

  if force >= Band.hard.least { return :hard }
  if force >= Band.clean.least { :clean } else { :soft }
}

expect [0, 39, 40, 60, 61, 100].map(force => band_of(force).name)
  == ["soft", "soft", "clean", "clean", "hard", "hard"]
