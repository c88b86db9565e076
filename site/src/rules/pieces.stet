// The parts of a fence that can be selected, moved and removed.
import ./fence { Fence }
import ./geometry { Point }
import ./plan { Plan, corner_name }
import ./reshaping

// A free post or a panel is a position in the fence's posts or spans, which any change may
// renumber. A new spot is waiting for its height, and isn't in the plan until that's typed. The
// others are positions in the plan's own lists.
pub type Piece =
  | corner(Int)
  | run(Int)
  | gate(Int)
  | pin(Int)
  | tree(Int)
  | spot(Int)
  | new_spot(Point)
  | free_post(Int)
  | panel(Int)

// The two kinds of piece that are a height, for the code that's about no others.
pub type Height = spot(Int) | new_spot(Point)

pub fn Piece.as_height(self) -> Height? {
  match self {
    :spot(index) => :spot(index)
    :new_spot(point) => :new_spot(point)
    :corner(_) | :run(_) | :gate(_) | :pin(_) | :tree(_) | :free_post(_) | :panel(_) => none
  }
}

pub fn of_post(built: Fence, index: Int) -> Piece {
  post = built.posts[index]
  if built.corner_at(post) is some(corner) { return :corner(corner) }
  if built.pin_at(post) is some(pin) { return :pin(pin) }
  if built.gate_at(index) is some(gate) { :gate(gate) } else { :free_post(index) }
}

pub fn of_span(built: Fence, index: Int) -> Piece {
  if built.spans[index].gate is some(gate) { :gate(gate) } else { :panel(index) }
}

pub fn Piece.is_in(self, built: Fence) -> Bool {
  match self {
    :corner(index) => index < built.plan.corners.size
    :run(index) => index < built.runs.size
    :gate(index) => index < built.plan.gates.size
    :pin(index) => index < built.plan.pins.size
    :tree(index) => index < built.plan.trees.size
    :spot(index) => index < built.plan.spots.size
    :new_spot(_) => true
    :free_post(index) => index < built.posts.size and of_post(built, index) == self
    :panel(index) => index < built.spans.size and of_span(built, index) == self
  }
}

// Returns the position of the post that the piece is, if it's one.
pub fn Piece.post(self, built: Fence) -> Int? {
  match self {
    :corner(index) => built.posts.find_where(post => built.corner_at(post) == index)
    :pin(index) => built.posts.find_where(post => built.pin_at(post) == index)
    :free_post(index) => index
    :run(_) | :gate(_) | :tree(_) | :spot(_) | :new_spot(_) | :panel(_) => none
  }
}

pub fn Piece.name(self, built: Fence) -> Text {
  match self {
    :corner(index) => "Corner {corner_name(index)}"
    :run(index) => "Run {built.plan.run_name(index)}"
    :gate(index) => {
      span = built.spans.find_where(it => it.gate == index) else panic("each gate has a span")
      "Gate {built.span_name(span)}"
    }
    :pin(_) => "Pinned post {built.post_name(@post(built) else panic("each pin has a post"))}"
    :tree(index) => "Tree {index + 1}"
    :spot(index) => "Height {index + 1}"
    :new_spot(_) => "New height"
    :free_post(index) => "Post {built.post_name(index)}"
    :panel(index) => "Panel {built.span_name(index)}"
  }
}

// Returns what removing the piece is called, or none if it can't be removed.
pub fn Piece.removal(self, draft: Plan) -> Str? {
  match self {
    :corner(_) | :gate(_) | :tree(_) | :spot(_) => "Remove"
    :pin(_) => "Unpin"
    :run(_) if draft.is_closed => "Leave this side open"
    :run(_) | :new_spot(_) | :free_post(_) | :panel(_) => none
  }
}

pub spec fn is_without<T: Exact>(after: [T], before: [T], index: Int) -> Bool {
  0 <= index < before.size and identical(after, before[..index] + before[index + 1..])
}

pub fn remove(edit draft: Plan, piece: Piece) {
  claim piece is :pin(_) or identical(draft.pins, old draft.pins)

  // Just the chosen piece goes.
  claim if piece is :pin(index) { is_without(draft.pins, old draft.pins, index) }
  claim if piece is :gate(index) { is_without(draft.gates, old draft.gates, index) }
  claim if piece is :tree(index) { is_without(draft.trees, old draft.trees, index) }
  claim if piece is :spot(index) { is_without(draft.spots, old draft.spots, index) }

  match piece {
    :corner(index) => reshaping.remove_corner(edit draft, index)
    :run(index) => if draft.is_closed { reshaping.open_at(edit draft, index) }
    :gate(index) => draft.gates.remove(index)
    :pin(index) => draft.pins.remove(index)
    :tree(index) => draft.trees.remove(index)
    :spot(index) => draft.spots.remove(index)
    :new_spot(_) | :free_post(_) | :panel(_) => {}
  }
}
