import random

const usual = Sizes { panel: 1800, post: 100, sliver: 300 }

test "open ground gets the fewest bays, all alike" {
  expect space(0, 1900, [], usual, :even) == [0, 1900]
  expect space(0, 1901, [], usual, :even) == [0, 950, 1901]
  expect space(1000, 7000, [], usual, :even) == [1000, 2500, 4000, 5500, 7000]
}

test "whole panels leave one to cut, or two in place of a sliver" {
  expect space(0, 5000, [], usual, :whole_panels) == [0, 1900, 3800, 5000]
  expect space(0, 4200, [], usual, :whole_panels) == [0, 1900, 3800, 4200]
  expect space(0, 3900, [], usual, :whole_panels) == [0, 1900, 2900, 3900]
}

test "a post moves just clear of roots, and the others share the change" {
  expect space(0, 6000, [Roots { from: 2800, to: 3500 }], usual, :even)
    == [0, 1400, 2800, 4400, 6000]
}

test "an extra post is bought to spare the roots" {
  expect space(0, 3800, [Roots { from: 1000, to: 2800 }], usual, :even) == [0, 1000, 2800, 3800]
}

test "roots too wide to bridge get one post, as far from the trunk as it can be" {
  marks = space(0, 5400, [Roots { from: 1500, to: 3900 }], usual, :even)
  expect marks.filter(mark => 1500 < mark < 3900) is [2000] | [3400]
}

// The slow model tries every mark, so its fence is a tiny one.
const tiny = Sizes { panel: 9, post: 1, sliver: 2 }

type TinyLength = Int where 2 <= it <= 60
type TinyWidth = Int where 1 <= it <= 11
type Trees = List<(TinyLength, TinyWidth)> where it.size <= 6

// Returns the fewest bays that reach `length` with no post in any roots, if that can be done.
fn fewest_clear_bays(length: Int, roots: [Roots]) -> Int? {
  var bays = Map<Int, Int>()
  bays[0] = 0
  for mark in 1..=length {
    if mark < length and roots.any(zone => zone.from < mark < zone.to) { continue }
    for pitch in 2..=10 {
      before = bays.get(mark - pitch) else continue
      bays[mark] = min(before + 1, bays.get(mark) else length)
    }
  }

  bays.get(length)
}

test "roots are missed whenever they can be, with the fewest posts" (
  length: TinyLength,
  trees: Trees,
  style: Style,
) {
  roots = trees.map(((from, width)) => Roots { from: from - 5, to: from - 5 + width })
  fewest = fewest_clear_bays(length, roots) else return
  marks = space(0, length, roots, tiny, style)
  expect marks.size - 1 == fewest
  for mark in marks[1..fewest] { expect not roots.any(zone => zone.from < mark < zone.to) }
}

test "a row of a hundred trees that are too wide to bridge gets one post in each" {
  roots =
    List.filled_by(100, i => Roots { from: 9000 * i + 2000 + i % 5 * 100, to: 9000 * i + 5250 })
  marks = space(0, 900_000, roots, usual, :even)
  for zone in roots { expect marks.count(mark => zone.from < mark < zone.to) == 1 }
}

fn random_roots(edit rng: random.Rng, count: Int, length: Int, widest: Int) -> List<Roots> {
  List.filled_by(count, _ => {
    (middle, width) = (rng.below(length), 1 + rng.below(widest))
    Roots { from: middle - width / 2, to: middle + width.ceil_div(2) }
  })
}

test "the most trees that a plan holds are spaced in good time, whatever their size" {
  set_time_limit(120s)
  (length, widest) =
    each((1_000_000, 1900), (1_000_000, 6000), (1_000_000, 30_000), (200_000, 4000))
  var rng = random.new(1)
  marks = space(
    0,
    length,
    random_roots(edit rng, 100, length, widest),
    usual,
    each(Style.even, Style.whole_panels),
  )
  expect marks.last() == length
}

// Returns the fewest posts that have to be in roots, and then the fewest bays, by trying every
// mark.
fn least_harm(length: Int, roots: [Roots], sizes: Sizes) -> (Int, Int)? {
  var best = Map<Int, (Int, Int)>()
  best[0] = (0, 0)
  for mark in 1..=length {
    harm = if roots.any(zone => zone.from < mark < zone.to) { 1 } else { 0 }
    for width in 1..=sizes.panel {
      before = best.get(mark - width - sizes.post) else continue
      here = (before.0 + harm, before.1 + 1)
      if here <= (best.get(mark) else here) { best[mark] = here }
    }
  }

  best.get(length)
}

test "where roots can't all be missed, as few posts as possible are in them" (
  seed: u64,
  style: Style,
) {
  var rng = random.new(seed)
  sizes = Sizes { panel: 12 + rng.below(10), post: 1 + rng.below(4), sliver: 5 }
  (length, count) = (6 + rng.below(200), rng.below(8))
  roots = random_roots(edit rng, count, length, 50)
  marks = space(0, length, roots, sizes, style)
  harm = marks[1..].count(mark => roots.any(zone => zone.from < mark < zone.to))
  expect least_harm(length, roots, sizes) == (harm, marks.size - 1)
}
