// Finds what's wrong with a fence. The ways to mend it are in fixes.stet.
import ./boards
import ./doubts { Doubt }
import ./fence { Fence }
import ./swing { Jam }
import ./sills

pub type Problem =
  | gap(span: Int)
  | jammed_gate(span: Int, jam: Jam)
  | post_in_roots(post: Int)
  | crowded_post(post: Int)
  | doubt(Doubt)

pub spec fn is_unsafe(built: Fence, index: Int) -> Bool {
  require 0 <= index < built.spans.size

  built.spans[index].daylight() > built.plan.settings.safe_gap
    and not (built.plan.settings.uses_boards and boards.fits_under(built, index))
    and not (built.plan.settings.uses_sills and sills.fits_under(built.plan, built.spans[index]))
}

pub spec fn has_just_the_jams(found: [Problem], built: Fence) -> Bool {
  every i, span in built.spans {
    if span.gate is some(gate) {
      (any it in found { it is :jammed_gate(at, _) and at == i })
        == not swing.is_clear(built, span, built.plan.gates[gate])
    }
  }
}

pub fn find(built: Fence) -> List<Problem> {
  // No gap that the dog could get through goes unreported, and no other is reported.
  claim every i in 0..built.spans.size { result.has(:gap(i)) == is_unsafe(built, i) }

  // The same goes for the gates that jam, the posts that are in roots or crowded, and the doubts.
  claim has_just_the_jams(result, built)
  claim every i, post in built.posts {
    result.has(:post_in_roots(i))
      == any zone in built.runs[post.run].roots { zone.from < post.mark < zone.to }
  }

  claim every i, post in built.posts { result.has(:crowded_post(i)) == built.is_crowded(post) }
  claim every doubt: Doubt { result.has(:doubt(doubt)) == doubt.is_raised(built) }

  find_jams(built) + find_gaps(built) + find_at_posts(built) + find_doubts(built)
}

fn find_jams(built: Fence) -> List<Problem> {
  claim every it in result { it is :jammed_gate(_, _) }
  claim has_just_the_jams(result, built)

  var found = List<Problem>()
  for index, span in built.spans {
    invariant every it in found {
      it is :jammed_gate(at, _)
        and 0 <= at < index
        and built.spans[at].gate is some(which)
        and not swing.is_clear(built, built.spans[at], built.plan.gates[which])
    }

    gate = built.plan.gates[span.gate else continue]
    if swing.jam(built, span, gate) is some(jam) { found.push(:jammed_gate(index, jam)) }
  }

  found
}

fn find_gaps(built: Fence) -> List<Problem> {
  claim every it in result { it is :gap(_) }
  claim every i in 0..built.spans.size { result.has(:gap(i)) == is_unsafe(built, i) }

  var found = List<Problem>()
  for index in 0..built.spans.size {
    if lets_dog_out(built, index) { found.push(:gap(index)) }
  }

  found
}

fn find_at_posts(built: Fence) -> List<Problem> {
  claim every it in result { it is :post_in_roots(_) | :crowded_post(_) }
  claim every i, post in built.posts {
    result.has(:post_in_roots(i))
      == any zone in built.runs[post.run].roots { zone.from < post.mark < zone.to }
  }

  claim every i, post in built.posts { result.has(:crowded_post(i)) == built.is_crowded(post) }

  var found = List<Problem>()
  for index, post in built.posts {
    if built.is_in_roots(post) { found.push(:post_in_roots(index)) }
    if built.is_crowded(post) { found.push(:crowded_post(index)) }
  }

  found
}

fn find_doubts(built: Fence) -> List<Problem> {
  claim every it in result { it is :doubt(_) }
  claim every doubt: Doubt { result.has(:doubt(doubt)) == doubt.is_raised(built) }

  doubts.find(built).map(doubt => Problem.doubt(doubt))
}

pub fn jam_of(built: Fence, found: [Problem], gate: Int) -> Jam? {
  for problem in found {
    if problem is :jammed_gate(span, jam) and built.spans[span].gate == gate { return jam }
  }

  none
}

pub fn lets_dog_out(built: Fence, index: Int) -> Bool {
  claim result == is_unsafe(built, index)

  if sills.timbers_under(built.plan, built.spans[index]) > 0 { return false }
  covered = boards.boards_under(built, index) * boards.board_height(built.plan)
  built.spans[index].level.gap() - covered > built.plan.settings.safe_gap
}

pub fn gap_count(built: Fence) -> Int {
  claim result == range_list(0, built.spans.size).count(i => is_unsafe(built, i))

  var count = 0
  for index in 0..built.spans.size {
    if lets_dog_out(built, index) { count += 1 }
  }

  count
}
