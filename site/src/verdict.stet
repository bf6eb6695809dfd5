// How a stamp is judged.

// A sponge is clean once it holds no more than this percentage of the paint that it began with.
pub const clean_percent = 5

// Only this many of a try's stamps can set a record, since each takes some of the sponge's paint.
pub const scoring_stamps = 3

// `stain` is the grains of pigment that the sponge began with, and `left` is what it held when it
// met the paper, of which `dried` was still dried. `stamps` is how many the try has had,
// counting this one.
pub data Verdict { stain: Size, left: Size, dried: Size = 0, refills: Size, stamps: Size }

pub fn Verdict.is_clean(self) -> Bool {
  claim result == (20 * @left <= @stain)

  @left * 100 <= @stain * clean_percent
}

pub fn Verdict.is_late(self) -> Bool { @stamps > scoring_stamps }

// This rounds up, so that a sponge that isn't clean never reads as if it were.
pub fn Verdict.tenths_of_a_percent(self) -> Int {
  claim if @stain > 0 { (result <= clean_percent * 10) == @is_clean() }
  claim if @stain > 0 { (result - 1) * @stain < @left * 1000 <= result * @stain }

  @tenths_in(@left)
}

fn Verdict.tenths_in(self, grains: Size) -> Int {
  claim if @stain > 0 { (result - 1) * @stain < grains * 1000 <= result * @stain }

  (grains * 1000 + max(@stain, 1) - 1) / max(@stain, 1)
}

fn Verdict.blames_dried_paint(self) -> Bool {
  claim result == (20 * @left > @stain and 100 * @dried > @stain)

  not @is_clean() and @dried * 100 > @stain
}

fn percentage(tenths: Int) -> Text { "{tenths / 10}.{tenths % 10}%" }

pub fn Verdict.headline(self) -> Str {
  claim if result == "Masterful." { @is_clean() and @stamps <= 3 and @refills <= 1 }
  claim (result == "Masterful." or result == "Clean!") == @is_clean()

  if @is_clean() {
    return if @refills <= 1 and not @is_late() { "Masterful." } else { "Clean!" }
  }

  if @tenths_of_a_percent() <= 150 { "Nearly there." } else { "Not clean yet." }
}

pub fn Verdict.detail(self) -> Text {
  refills = @refills.with_noun("refill", "refills")
  found = "{percentage(@tenths_of_a_percent())} of the paint was left after {refills}."
  if @is_clean() and @is_late() {
    "{found} It took {@stamps} stamps, so it's no record."
  } else if @blames_dried_paint() {
    dried = percentage(@tenths_in(@dried))
    "{found} Dried paint alone is {dried}, so knead where the print is darkest."
  } else {
    found
  }
}

test "one grain decides whether a sponge is clean" {
  clean = Verdict { stain: 100_000, left: 5000, refills: 2, stamps: 1 }
  expect clean.headline() == "Clean!"
  expect clean.detail() == "5.0% of the paint was left after 2 refills."

  dirty = Verdict { stain: 100_000, left: 5001, refills: 1, stamps: 1 }
  expect dirty.headline() == "Nearly there."
  expect dirty.detail() == "5.1% of the paint was left after 1 refill."
}

expect Verdict { stain: 100, left: 0, refills: 1, stamps: 1 }.headline() == "Masterful."
expect Verdict { stain: 100, left: 5, refills: 0, stamps: 1 }.headline() == "Masterful."
expect Verdict { stain: 100, left: 15, refills: 0, stamps: 1 }.headline() == "Nearly there."
expect Verdict { stain: 100, left: 16, refills: 0, stamps: 1 }.headline() == "Not clean yet."

test "a fourth stamp is judged like the others, but a clean one is no record" {
  third = Verdict { stain: 100, left: 4, refills: 1, stamps: 3 }
  expect third.headline() == "Masterful."
  expect third.detail() == "4.0% of the paint was left after 1 refill."

  fourth = Verdict { ..third, stamps: 4 }
  expect fourth.headline() == "Clean!"
  expect fourth.detail() == "{third.detail()} It took 4 stamps, so it's no record."

  dirty = Verdict { ..fourth, left: 6 }
  expect dirty.headline() == "Nearly there."
  expect dirty.detail() == "6.0% of the paint was left after 1 refill."
}

test "dried paint counts as paint left, and is named if it's over 1% of a sponge that isn't clean" {
  (wet, dried, headline, left, named) = each(
    (200_000, 900_000, "Nearly there.", "9.6%", some("7.9%")),
    (500_000, 114_937, "Nearly there.", "5.4%", none),
    (500_000, 114_938, "Nearly there.", "5.4%", some("1.1%")),
    (274_685, 300_000, "Masterful.", "5.0%", none),
    (274_685, 300_001, "Nearly there.", "5.1%", some("2.7%")),
  )
  verdict = Verdict { stain: 11_493_705, left: wet + dried, dried, refills: 1, stamps: 1 }
  advice =
    named.map(figure => " Dried paint alone is {figure}, so knead where the print is darkest.")
  expect verdict.headline() == headline
  expect verdict.detail() == "{left} of the paint was left after 1 refill.{advice else ""}"
}

test "a late stamp names dried paint too, but not at exactly 1%" {
  late = Verdict { stain: 1000, left: 60, dried: 10, refills: 1, stamps: 4 }
  expect late.detail() == "6.0% of the paint was left after 1 refill."
  expect Verdict { ..late, dried: 11 }.detail()
    == "{late.detail()} Dried paint alone is 1.1%, so knead where the print is darkest."
}
