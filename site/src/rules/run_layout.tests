import ./profile { Profile, Reading }

const usual = Sizes { panel: 1800, post: 100, sliver: 300 }

fn widths(gates: [(Int, Int)], pins: [Int]) -> Text {
  gateways = gates.map(((from, to)) => Gateway { from, to })
  ground = Profile.through([0, 8000].map(mark => Reading { mark, height: 0 }))
  hill = Hill { ground, safe_fall: 70 }
  placing = Placing { roots: [], sizes: usual, style: :even, hill, step: 10 }
  openings = lay_out(8000, gateways, pins, placing)
  openings.map(it => if it.is_gate { "gate:{it.width}" } else { "{it.width}" }).join(" ")
}

test "bays are spaced between the corners, the gates and the pins" {
  expect widths([], []) == "1500 1500 1500 1500 1500"
  expect widths([(3000, 4100)], [7000]) == "1400 1400 gate:1000 1350 1350 900"
}

test "a gate can hang on a corner, on a pinned post or on another gate's post" {
  expect widths([(1100, 4200), (0, 1100)], [4200]) == "gate:1000 gate:3000 1800 1800"
}

test "fixed posts that can't all be built are refused, and never shifted" {
  expect widths([(7000, 8100)], []) fails Clash.off_the_run
  expect widths([], [-1]) fails Clash.off_the_run
  expect widths([], [2000, 2100]) fails Clash.posts_overlap
  expect widths([(3000, 4100)], [3500]) fails Clash.post_in_gateway
  expect widths([(3000, 4100), (3500, 4600)], []) fails Clash.post_in_gateway
}
