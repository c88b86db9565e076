// What the page offers to do about a problem: turn on boards or sills, add a post, or rehang a
// gate. The offer of narrower bays takes another spacing of the fence, and is in comparison.stet.
import ./boards
import ./fence { Fence, Span }
import ./geometry { Point }
import ./plan { Gate, Plan }
import ./problems { Problem, is_unsafe }
import ./refusal
import ./runs
import ./sills
import ./spacing
import ./swing

pub type Fix = halve_bay(span: Int) | rehang(index: Int, gate: Gate)

pub fn would_boards_help(built: Fence) -> Bool {
  claim result
    == any i in 0..built.spans.size { is_unsafe(built, i) and boards.fits_under(built, i) }

  if built.plan.settings.uses_boards { return false }
  for index in 0..built.spans.size {
    if boards.boards_to_close(built, index) is not none { return true }
  }

  false
}

pub fn would_sills_help(built: Fence) -> Bool {
  claim result
    == any i, span in built.spans { is_unsafe(built, i) and sills.fits_under(built.plan, span) }

  not built.plan.settings.uses_sills
    and built.spans.any(it => sills.timbers_to_close(built.plan, it) is not none)
}

// A fix is only offered if it really ends the problem.
pub fn fix_for(built: Fence, problem: Problem) -> Fix? {
  claim if problem is :jammed_gate(at, _) and result is some(fix) {
    fix is :rehang(index, gate)
      and built.spans[at].gate == index
      and gate == Gate { ..built.plan.gates[index], hinge: gate.hinge, swing: gate.swing }
      and swing.is_clear(built, built.spans[at], gate)
  }

  match problem {
    :gap(index) => if halving_helps(built, index) { :halve_bay(index) } else { none }
    :jammed_gate(index, _) => free_way_to_hang(built, built.spans[index])
    :post_in_roots(_) | :crowded_post(_) | :doubt(_) => none
  }
}

fn halving_helps(built: Fence, index: Int) -> Bool {
  span = built.spans[index]
  (run, chosen) = (built.runs[span.run], built.plan.settings)
  (from, to) = (span.opening.from, span.opening.to)
  middle = (from + to) / 2
  if span.opening.is_gate or middle - from - chosen.post_width < runs.sliver(built.plan) {
    return false
  }

  if spacing.is_in_roots(middle, run.roots) { return false }
  halves = [run.hang(from, middle, chosen), run.hang(middle, to, chosen)]
  if halves.any(half => half.gap() > chosen.safe_gap) { return false }

  // Near a sharp corner, a pin on the other run may be in the way.
  pins_to_halve(built, index).all(pin => refusal.has_room_for_pin(built.plan, pin))
}

fn free_way_to_hang(built: Fence, span: Span) -> Fix? {
  index = try span.gate
  gate = built.plan.gates[index]
  ways = [
    gate.with_other_swing(),
    gate.with_other_hinge(),
    gate.with_other_swing().with_other_hinge(),
  ]
  :rehang(index, try ways.first_where(way => swing.opens_fully(built, span, way)))
}

pub fn fixed(built: Fence, fix: Fix) -> Plan {
  // No fix moves a pinned post, or changes more than it says.
  claim every i, pin in built.plan.pins { result.pins.get(i) == pin }
  claim if fix is :halve_bay(_) { identical(result, Plan { ..built.plan, pins: result.pins }) }
  claim if fix is :rehang(index, gate) {
    identical(result, Plan { ..built.plan, gates: result.gates })
      and result.gates.size == built.plan.gates.size
      and every i, it in result.gates {
        it == if i == index { gate } else { built.plan.gates[i] }
      }
  }

  var draft = built.plan
  match fix {
    :rehang(index, gate) => draft.gates[index] = gate
    :halve_bay(index) => draft.pins.extend(pins_to_halve(built, index))
  }

  draft
}

// The bay's own posts are pinned too, or they'd spread out and widen the halves again.
fn pins_to_halve(built: Fence, index: Int) -> List<Point> {
  span = built.spans[index]
  (from, to) = (span.opening.from, span.opening.to)
  var marks = List<Int>()
  if built.is_free(index) { marks.push(from) }
  marks.push((from + to) / 2)
  if built.is_free((index + 1) % built.posts.size) { marks.push(to) }
  marks.map(mark => built.runs[span.run].line.point_at(mark))
}
