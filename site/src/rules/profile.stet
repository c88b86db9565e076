// The ground along one run, which goes straight from each known height to the next.

pub data Reading { mark: Int, height: Int }
pub data Slope { from: Reading, to: Reading } where from.mark < to.mark
pub data Profile { slopes: List<Slope> }

pub fn Slope.covers(self, mark: Int) -> Bool { @from.mark <= mark <= @to.mark }

pub fn Slope.height_at(self, mark: Int) -> Int {
  // It's less than a tick from the straight line, and so is exact at both ends.
  spec length = @to.mark - @from.mark
  spec weighted = @from.height * (@to.mark - mark) + @to.height * (mark - @from.mark)
  claim -length < result * length - weighted < length

  @from.height + (@to.height - @from.height) * (mark - @from.mark) / (@to.mark - @from.mark)
}

// If several readings share a mark, the first of them counts.
pub fn Profile.through(readings: [Reading]) -> Profile {
  claim result.is_unbroken()
  claim every slope in result.slopes {
    is_first_at_its_mark(slope.from, readings) and is_first_at_its_mark(slope.to, readings)
  }

  claim every a in readings {
    every b in readings { a.mark == b.mark or result.bends_at(a.mark) }
  }

  var sorted = readings.sorted_by(reading => reading.mark)
  sorted.dedup_by(reading => reading.mark)
  var slopes = List<Slope>()
  for i in 1..sorted.size { slopes.push(Slope { from: sorted[i - 1], to: sorted[i] }) }

  Profile { slopes }
}

pub spec fn is_first_at_its_mark(reading: Reading, readings: [Reading]) -> Bool {
  any i, it in readings {
    it == reading and every j in 0..i { readings[j].mark != reading.mark }
  }
}

pub spec fn Profile.is_unbroken(self) -> Bool {
  every i in 1..@slopes.size { @slopes[i].from == @slopes[i - 1].to }
}

pub spec fn Profile.bends_at(self, mark: Int) -> Bool {
  any slope in @slopes { slope.from.mark == mark or slope.to.mark == mark }
}

pub fn Profile.height_at(self, mark: Int) -> Int {
  require @slopes.any(slope => slope.covers(mark))
  claim @passes_through(Reading { mark, height: result })

  slope = @slopes.first_where(it => it.covers(mark)) else panic("the mark is on the run")
  slope.height_at(mark)
}

pub spec fn Profile.stays_within(self, from: Int, to: Int, low: Int, high: Int) -> Bool {
  every slope in @slopes {
    every mark in from..=to {
      if slope.covers(mark) { low <= slope.height_at(mark) <= high }
    }
  }
}

// Returns the lowest and the highest ground between two marks, which may be a dip or a hump that
// neither end shows.
pub fn Profile.extremes(self, from: Int, to: Int) -> (Reading, Reading) {
  require from <= to and @slopes.any(slope => slope.covers(from))
  claim @stays_within(from, to, result.0.height, result.1.height)
  claim from <= result.0.mark <= to and @passes_through(result.0)
  claim from <= result.1.mark <= to and @passes_through(result.1)

  var lowest = Reading { mark: from, height: @height_at(from) }
  var highest = lowest
  for slope in @slopes {
    (first, last) = (max(from, slope.from.mark), min(to, slope.to.mark))
    if first > last { continue }
    (low, high) = slope.extremes(first, last)
    if low.height < lowest.height { lowest = low }
    if high.height > highest.height { highest = high }
  }

  (lowest, highest)
}

pub spec fn Profile.passes_through(self, reading: Reading) -> Bool {
  any slope in @slopes {
    slope.covers(reading.mark) and slope.height_at(reading.mark) == reading.height
  }
}

pub spec fn Profile.rises_to(self, from: Int, to: Int, height: Int) -> Bool {
  any reading: Reading {
    from <= reading.mark <= to and reading.height == height and @passes_through(reading)
  }
}

fn Slope.extremes(self, from: Int, to: Int) -> (Reading, Reading) {
  require @from.mark <= from <= to <= @to.mark
  claim every mark in from..=to { result.0.height <= @height_at(mark) <= result.1.height }

  first = Reading { mark: from, height: @height_at(from) }
  last = Reading { mark: to, height: @height_at(to) }
  if first.height <= last.height { (first, last) } else { (last, first) }
}

// Returns the ground at both marks and at each bend between them.
pub fn Profile.outline(self, from: Int, to: Int) -> List<Reading> {
  bends = @slopes.map(slope => slope.from.mark).filter(mark => from < mark < to)
  ([from] + bends + [to]).map(mark => Reading { mark, height: @height_at(mark) })
}

// Returns the ground's height at every mark from one to another.
pub fn Profile.heights(self, from: Int, to: Int) -> List<Int> {
  var heights: List<Int> = [@height_at(from)]
  for slope in @slopes {
    for mark in max(from, slope.from.mark) + 1..=min(to, slope.to.mark) {
      heights.push(slope.height_at(mark))
    }
  }

  heights
}
