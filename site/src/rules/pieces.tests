import ./example
import ./fixes
import ./geometry { Place }
import ./moving
import ./problems
import ./random_yards { random_yard }
import ./schedules
import ./shopping
import ./units { Units }

type Step = move(u8, i8, i8) | remove(u8) | set_length(u8, u8) | split(i8, i8) | fix(u8)

fn all_pieces(built: Fence) -> List<Piece> {
  List.filled_by(built.posts.size, i => of_post(built, i))
    + List.filled_by(built.runs.size, i => Piece.run(i))
    + List.filled_by(built.plan.gates.size, i => Piece.gate(i))
    + List.filled_by(built.plan.pins.size, i => Piece.pin(i))
    + List.filled_by(built.plan.trees.size, i => Piece.tree(i))
    + List.filled_by(built.plan.spots.size, i => Piece.spot(i))
}

fn place(draft: Plan, x: i8, y: i8) -> Place {
  Place { x: F64(x), y: F64(y) }.times(F64(draft.units.hand))
}

fn has_worked(fix: fixes.Fix, built: Fence, mended: Fence) -> Bool {
  match fix {
    :rehang(gate, _) => problems.jam_of(mended, problems.find(mended), gate) is none
    :halve_bay(index) => {
      bay = built.spans[index]
      halves = mended.spans.filter(
        it => it.run == bay.run and bay.opening.from <= it.opening.from < bay.opening.to
      )
      halves.size == 2 and halves.all(it => it.level.gap() <= built.plan.settings.safe_gap)
    }
  }
}

fn after(built: Fence, step: Step) -> Plan {
  var draft = built.plan
  all = all_pieces(built)
  match step {
    :move(n, x, y) => _ = moving.move(edit draft, all[Int(n) % all.size], place(draft, x, y), 0.0)
    :remove(n) => remove(edit draft, all[Int(n) % all.size])
    :set_length(n, hands) =>
      reshaping.set_length(edit draft, Int(n) % built.runs.size, Int(hands) * built.plan.units.hand)
    :split(x, y) => {
      site = moving.site_near(draft, place(draft, x, y))
      reshaping.split_run(edit draft, site.run, site.mark)
    }
    :fix(n) => {
      offered = problems.find(built).filter_map(problem => fixes.fix_for(built, problem))

      // A fix that's offered is never refused.
      if not offered.is_empty() {
        fix = offered[Int(n) % offered.size]
        mended = Fence.build(fixes.fixed(built, fix))
        expect has_worked(fix, built, mended)
        return mended.plan
      }
    }
  }

  draft
}

test "after any edits, each pin and corner has just one post, and all can be listed" (
  system: Units,
  steps: List<Step>,
) {
  set_time_limit(120s)
  var built = Fence.build(example.yard(system))
  for step in steps {
    draft = after(built, step)
    built = Fence.build(draft) catch _ { continue }

    // A lone corner isn't a fence, and has no post.
    if built.runs.is_empty() { return }
    for point in draft.pins + draft.corners.map(corner => corner.point) {
      near = built.posts.count(
        post => built.place_at(post.run, post.mark).distance_to(point.place()) <= 2.0
      )
      expect near == 1
    }

    expect built.spans
        .filter(span => span.gate is not none)
        .map(span => span.opening.width)
        .sorted()
      == draft.gates.map(gate => gate.width).sorted()
    expect all_pieces(built).all(piece => piece.is_in(built) and not piece.name(built).is_empty())
    bought = shopping.list(built).filter(item => item.ware == :post).sum(item => item.count)
    expect bought == schedules.posts(built).size
  }
}

test "in any yard, a fix that's offered can be built, and ends its problem" (seed: u64, n: u8) {
  _ = after(Fence.build(random_yard(seed).draft), :fix(n))
}

test "with round marks too, a fix that's offered ends its problem" (seed: u64, n: u8) {
  var draft = random_yard(seed).draft
  draft.settings.rounds_marks = true
  _ = after(Fence.build(draft), :fix(n))
}
