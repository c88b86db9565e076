import ./plan { Gate }
import ./sample_plans { new_yard_in_feet, pen, slope, without_heights, yard_with_own_sizes }
import ./settings { Bag }

fn lines_for(draft: Plan) -> List<Text> { as_text(Fence.build(draft)).lines().map(it => "{it}") }

// The holes are 613 + 3 × 708 deep in all, and each has 49,087 - 10,000 square millimeters to fill.
test "the list for three whole panels on a slope" {
  expect lines_for(slope()) == [
    "1 × Post, 2.1 m long, 100 mm square. For A.",
    "3 × Post, 2.4 m long, 100 mm square. For A1, A2, B.",
    "3 × Panel, 1.8 m wide, 1.2 m high. None to trim.",
    "10 × Concrete, 25 kg bag. 107 liters for 4 holes.",
  ]
}

test "a gate takes a panel's place, and leaves others to trim" {
  var draft = Plan { ..pen(), gates: [Gate { run: 1, mark: 1000, width: 1000 }] }
  draft.settings.uses_boards = true
  expect lines_for(draft)[2..5] == [
    "10 × Panel, 1.8 m wide, 1.2 m high. Trim 2 of them, to 0.9 m, 1.6 m.",
    "1 × Gate, for an opening of 1 m. With hinges and a latch.",
    "12 × Gravel board, 1.8 m long, 150 mm high. To dig in under the panels with gaps.",
  ]
}

// Each hole is 24.5 inches deep, with 78.54 - 12.25 square inches to fill, which is 0.94 cubic
// feet.
test "an imperial fence is bought in imperial sizes" {
  expect lines_for(without_heights(new_yard_in_feet([(0, 0, 0), (10 * foot, 0, 0)]))) == [
    `3 × Post, 8' long, 3½" square. For A, A1, B.`,
    `2 × Panel, 6' wide, 4' high. Trim 2 of them, to 4' 8½" (×2).`,
    "7 × Concrete, 60 lb bag. 2.8 cu ft for 3 holes.",
  ]
}

test "a post that's longer than any in stock is a special order" {
  expect lines_for(yard_with_own_sizes([(0, 0, 1900), (1900, 0, 0)]))[1]
    == "1 × Post, 4.62 m long, 100 mm square. A special order, for B."
}

test "no fence needs nothing" { expect lines_for(Plan.empty(:metric)).is_empty() }

test "gates are bought by their widths, and a panel that's a tick too wide is trimmed" {
  sites = [(0, 0, 1000), (0, 1100, 1000), (1, 0, 1801)]
  draft = Plan { ..pen(), gates: sites.map(((run, mark, width)) => Gate { run, mark, width }) }
  expect lines_for(draft)[2..5] == [
    "8 × Panel, 1.8 m wide, 1.2 m high. Trim 3 of them, to 1.65 m (×2), 1.799 m.",
    "2 × Gate, for an opening of 1 m. With hinges and a latch.",
    "1 × Gate, for an opening of 1.801 m. With hinges and a latch.",
  ]
}

// The ground falls by nearly 5 inches under the one panel, which hangs an inch above it.
test "one six-inch board is bought for a gap that it covers" {
  var draft = new_yard_in_feet([(0, 0, 5 * units.inch), (6 * foot, 0, 0)])
  draft.settings.uses_boards = true
  expect lines_for(draft)
    .has(`1 × Gravel board, 6' long, 6" high. To dig in under the panels with gaps.`)
}

test "every bag makes about 470 milliliters for each kilogram on its label" (bag: Bag) {
  (number, unit) = bag.label.cut(' ')
  weight = number.to_float() else panic("a label begins with a number")
  kilograms = if unit == "kg" { weight } else { weight * 0.4536 }
  expect (F64(bag.milliliters) / kilograms).is_near(470.0, 5.0)
}

test "in feet, posts are priced by the foot as bought" {
  var draft = without_heights(new_yard_in_feet([(0, 0, 0), (20 * foot, 0, 0)]))
  draft.settings.prices.post = 1.25
  lines = lines_for(draft)
  expect lines[0] == `5 × Post, 8' long, 3½" square. For A, A1, A2, A3, B. Cost: 50.00`
  expect lines[3] == "No total, since there's no price for panels or bags of concrete."
}

// The posts cost exactly 2.226 and 7.632.
test "each row is costed at its own price, and the total is their sum" {
  var draft = Plan { ..slope(), gates: [Gate { run: 0, mark: 1900, width: 1800 }] }
  draft.settings.uses_boards = true
  draft.settings.uses_sills = true
  draft.settings.prices = Prices {
    post: 1.06,
    panel: 30,
    gate: 99_999.99,
    board: 6.01,
    timber: 7.5,
    bag: 0,
  }

  items = list(Fence.build(draft))
  expect items.map(item => (item.count, item.cost?.units else -1))
    == [(1, 223), (3, 763), (2, 6000), (1, 9_999_999), (4, 2404), (2, 1500), (10, 0)]
  expect total(items) == 100_108.89
}

test "no fence has no total, even with prices" {
  var draft = Plan.empty(:metric)
  draft.settings.prices.bag = 5
  expect lines_for(draft).is_empty()
}
