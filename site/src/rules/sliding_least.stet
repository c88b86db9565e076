// The least of the values in a window that slides back along a run.

// It only keeps the values that may yet be the least, so each is added and dropped just once.
pub type SlidingLeast<T: Ordered + Copy + Owned> { entries: Deque<(Int, T)> }

pub fn SlidingLeast.new() -> SlidingLeast<T> { SlidingLeast { entries: Deque() } }

// Each mark has to come before the last one that was added.
pub fn SlidingLeast.add(edit self, mark: Int, value: T) {
  while @entries.last() is some(last) and value <= last.1 { @entries.pop_back() }
  @entries.push_back((mark, value))
}

pub fn SlidingLeast.drop_after(edit self, mark: Int) {
  while @entries.first() is some(first) and first.0 > mark { @entries.pop_front() }
}

pub fn SlidingLeast.least(self) -> T? { (try @entries.first()).1 }
