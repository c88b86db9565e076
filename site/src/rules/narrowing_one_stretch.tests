// What narrower bays do between two fixed posts.
import random
import ./narrowing { Hill, respace }
import ./profile { Profile, Reading }
import ./spacing { Roots, Sizes, Style }

// The slow model tries every bay from every mark, so its stretch is a tiny one.
data Stretch { from: Int, to: Int, roots: List<Roots>, sizes: Sizes, hill: Hill }

fn random_stretch(edit rng: random.Rng) -> Stretch {
  sizes = Sizes { panel: 8 + rng.below(12), post: 1 + rng.below(4), sliver: 2 + rng.below(5) }
  from = rng.below(10)
  to = from + 5 + rng.below(90)
  roots = List.filled_by(rng.below(5), _ => {
    start = rng.below(to + 10) - 10
    Roots { from: start, to: start + 1 + rng.below(32) }
  })

  bends = [0, to + rng.below(10)] + List.filled_by(rng.below(6), _ => rng.below(to))
  ground = Profile.through(bends.map(mark => Reading { mark, height: rng.below(40) - 20 }))
  Stretch { from, to, roots, sizes, hill: Hill { ground, safe_fall: rng.below(9) - 1 } }
}

fn Stretch.is_in_roots(self, mark: Int) -> Bool {
  @roots.any(it => it.from < mark and mark < it.to)
}

fn Stretch.leaks(self, from: Int, to: Int) -> Bool {
  width = to - from - @sizes.post
  heights =
    List.filled_by(width + 1, i => @hill.ground.height_at(from + @sizes.post / 2 + i)).sorted()
  heights[width] - heights[0] > @hill.safe_fall
}

// Returns a spacing's gaps and bays.
fn Stretch.score(self, marks: [Int]) -> (Int, Int) {
  bays = List.filled_by(marks.size - 1, i => (marks[i], marks[i + 1]))
  (bays.count(((from, to)) => @leaks(from, to)), bays.size)
}

// Keeps the best score for each count of posts in roots, and so doesn't assume that fewer is
// better.
fn Stretch.best_score(self, most_in_roots: Int) -> (Int, Int)? {
  var best = Map<(Int, Int), (Int, Int)>()
  best[(@from, if @is_in_roots(@from) { 1 } else { 0 })] = (0, 0)
  for mark in @from..@to {
    for next in mark + @sizes.post + @sizes.sliver..=min(@to, mark + @sizes.post + @sizes.panel) {
      for in_roots in 0..=most_in_roots {
        before = best.get((mark, in_roots)) else continue
        state = (next, in_roots + if @is_in_roots(next) { 1 } else { 0 })
        score = (before.0 + if @leaks(mark, next) { 1 } else { 0 }, before.1 + 1)
        if score <= (best.get(state) else score) { best[state] = score }
      }
    }
  }

  List.filled_by(most_in_roots + 1, i => i).filter_map(count => best.get((@to, count))).min()
}

test "the spacing has the fewest gaps and then bays, and is even if that does as well" (
  seed: u64,
  style: Style,
) {
  var rng = random.new(seed)
  for _ in 0..10 {
    it = random_stretch(edit rng)
    usual = spacing.space(it.from, it.to, it.roots, it.sizes, style)
    in_roots = usual.count(mark => it.is_in_roots(mark))
    marks = respace(usual, it.roots, it.sizes, it.hill)
    if it.best_score(in_roots) is some(best) and best.0 < it.score(usual).0 {
      expect it.score(marks) == best
      even = List.filled_by(best.1 + 1, i => it.from + (it.to - it.from) * i / best.1)
      if it.score(even) == best and even.count(mark => it.is_in_roots(mark)) <= in_roots {
        expect marks == even
      }
    } else {
      expect marks == usual
    }
  }
}

const metric = Sizes { panel: 1830, post: 100, sliver: 400 }

fn down_slope(length: Int, percent: Int, roots: [Roots]) -> List<Int> {
  top = Reading { mark: 0, height: length * percent / 100 }
  hill = Hill { ground: Profile.through([top, Reading { mark: length, height: 0 }]), safe_fall: 70 }
  respace(spacing.space(0, length, roots, metric, :even), roots, metric, hill)
}

test "a post that has to be in roots stays as far from the trunk as it can" {
  marks = down_slope(10_000, 10, [Roots { from: 3000, to: 6000 }])
  expect marks.size > 10 and marks.filter(mark => 3000 < mark < 6000) is [4070] | [4930]
}

test "the longest stretch that a plan holds is searched in good time" {
  set_time_limit(120s)
  expect down_slope(1_000_000, 10, []).size == 1251
}
