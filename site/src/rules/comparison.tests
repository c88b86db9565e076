import ./plan { Gate }
import ./prices { Prices }
import ./random_yards { random_yard }
import ./sample_plans { new_yard }

fn reported_gaps(built: Fence) -> Int { problems.find(built).count(problem => problem is :gap(_)) }

test "each way comes out as shown, and narrower bays are offered just when they help" (
  seed: u64,
  current: Way,
  uses_sills: Bool,
  rounds_marks: Bool,
) {
  set_time_limit(120s)
  var draft = current.apply(random_yard(seed).draft)
  draft.settings.uses_sills = uses_sills
  draft.settings.rounds_marks = rounds_marks
  draft.settings.prices = Prices { post: 8.35, panel: 30, gate: 75, board: 6, timber: 9.99, bag: 5 }
  outcomes = compare(Fence.build(draft))

  plain = Fence.build(Way.neither.apply(draft))
  leaks = problems.find(plain).any(it => it is :gap(i) and plain.spans[i].gate is none)
  expect outcomes.size == if leaks { 4 } else { 0 }
  for it in outcomes {
    built = Fence.build(it.way.apply(draft))
    expect (it.gaps, it.posts) == (reported_gaps(built), built.posts.size)
    expect it.total is not none and it.total == shopping.total(shopping.list(built))
  }

  var narrower = draft
  narrower.settings.narrows_bays = true
  expect would_narrowing_help(outcomes, draft)
    == (reported_gaps(Fence.build(narrower)) < reported_gaps(Fence.build(draft)))
}

test "a gap that's only under a gate leaves nothing to compare" {
  gates: List<Gate> = [Gate { run: 0, mark: 0, width: 1000 }]
  built = Fence.build(Plan { ..new_yard([(0, 0, 170), (1700, 0, 0)]), gates })
  expect reported_gaps(built) == 1 and compare(built).is_empty()
}
