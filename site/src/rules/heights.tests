import ./plan { Plan }
import ./sample_plans { spot, straight_fence }

// The first height is 200 from the line, and each other one is abreast of it.
fn answers(others: List<Spot>) -> (Site?, Site?, Bool) {
  first = spot(4000, 200, -50)
  built = Fence.build(Plan { ..straight_fence(), spots: [first] + others })
  (
    site_in_ground(built, first),
    site_if_measured(built, first.point),
    is_nearest_in_ground(built, first),
  )
}

test "the answers agree, unless a nearer height is equal, or a lower one is as near" {
  here = some(Site { run: 0, mark: 4000 })
  expect answers([]) == (here, here, true)
  expect answers([spot(4000, 0, -60)]) == (none, none, false)
  expect answers([spot(4000, 0, -50)]) == (here, none, false)
  expect answers([spot(4000, -200, -60)]) == (none, here, false)
}
