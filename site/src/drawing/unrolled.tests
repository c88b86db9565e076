import ../rules/sample_plans { pen, slope, yard_with_own_sizes }
import ./svg

// The posts span the heights from -708 to 1795, so this sheet has a pixel to ten millimeters.
test "the ground and the gap beneath a panel are drawn to scale" {
  built = Fence.build(slope())
  sheet = Sheet(built, none, 570.0 + 56.0, 250.3 + 62.0)
  expect svg.points(sheet.ground(built)) == "0,156.5 28,156.5 598,213.5 626,213.5"
  expect svg.points(sheet.gap(built, built.spans[1])) == "218,175.5 408,194.5 408,173 218,173"
}

test "the last run of a closed fence ends at the first post" {
  expect drawn_posts(Fence.build(pen()), [3]).map(it => (it.index, it.site.mark))
    == [(8, 0), (9, 1900), (0, 3800)]
}

test "a long fence scrolls, and a tall hill is never squashed" {
  sheet =
    Sheet(Fence.build(yard_with_own_sizes([(0, 0, 20_000), (100_000, 0, 0)])), none, 900.0, 240.0)
  expect sheet.width == 3056.0 and sheet.height > 660.0 and sheet.up == sheet.across
}
