import ./fence { Fence }
import ./fixes
import ./plan { Gate }
import ./problems
import ./random_yards { random_yard }
import ./sample_plans { falling_fence, new_yard_in_feet, spot, straight_fence }
import ./shopping
import ./units { foot }

fn timbers_listed(take draft: Plan) -> List<Text> {
  draft.settings.uses_sills = true
  items = shopping.list(Fence.build(draft)).filter(item => item.ware == :timber)
  items.map(item => "{item.count} × {item.name}. {item.note}")
}

test "timbers are listed by width, for just the gates that have them" {
  sites = [(0, 2000), (2100, 1000), (3200, 700), (4000, 1000), (5100, 3100)]
  gates = sites.map(((mark, width)) => Gate { run: 0, mark, width })
  expect timbers_listed(Plan { ..falling_fence(10), gates }) == [
    "2 × Sill timber, 1 m long, 150 mm high. For gate A1–A2, gate A3–A4",
    "2 × Sill timber, 2 m long, 150 mm high. For gate A–A1 (×2)",
  ]
}

test "a sill goes from a hump down to a dip that are both inside the gateway" {
  gates: List<Gate> = [Gate { run: 0, mark: 0, width: 1000 }]
  for (dip, count) in [(-100, "1"), (-101, "2"), (-250, "2"), (-251, "")] {
    draft = Plan { ..straight_fence(), gates, spots: [spot(300, 0, 50), spot(700, 0, dip)] }
    expect timbers_listed(draft).map(line => "{line[..1]}").join("") == count
  }
}

test "an imperial timber is six inches high" {
  bank = new_yard_in_feet([(0, 0, 20 * inch), (10 * foot, 0, 0)])
  gates: List<Gate> = [
    Gate { run: 0, mark: 0, width: 3 * foot },
    Gate { run: 0, mark: 5 * foot, width: 3 * foot + inch },
  ]
  expect timbers_listed(Plan { ..bank, gates }) == [
    `1 × Sill timber, 3' long, 6" high. For gate A–A1`,
    `2 × Sill timber, 3' 1" long, 6" high. For gate A2–A3 (×2)`,
  ]
}

test "sills only take away gates' gaps, are offered just when they would, and are listed" (
  seed: u64,
) {
  var draft = random_yard(seed).draft
  before = Fence.build(draft)
  draft.settings.uses_sills = true
  after = Fence.build(draft)
  expect after.spans == before.spans and after.posts == before.posts

  notes = timbers_listed(draft).map(line => "{line} ").join("").replace(",", " ")
  left = problems.find(before).filter(problem => {
    not (problem is :gap(index) and notes.contains("gate {after.span_name(index)} "))
  })

  expect problems.find(after) == left
  expect fixes.would_sills_help(before) == (left != problems.find(before))
  expect not fixes.would_sills_help(after)
}
