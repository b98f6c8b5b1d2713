// Sets of steps. They're kept as ranges, since one diagnostic may be from any of thousands.
import ./steps { StepRange }

pub spec fn any_has(ranges: [StepRange], step: Int) -> Bool {
  any range in ranges { range.has(step) }
}

// The ranges may overlap, and are in the order that they were added.
pub type StepSet { ranges: List<StepRange> = [] }

pub spec fn StepSet.has(self, step: Int) -> Bool { any_has(@ranges, step) }

pub fn StepSet.new() -> StepSet { StepSet {} }

pub fn StepSet.add(edit self, range: StepRange) {
  claim every step: Int { @has(step) == ((old self).has(step) or range.has(step)) }

  if edit @ranges.last() is some(latest)
      and range.first <= latest.last + 1
      and latest.first <= range.last + 1 {
    latest = StepRange { first: min(latest.first, range.first), last: max(latest.last, range.last) }
  } else {
    @ranges.push(range)
  }
}

pub fn StepSet.union(self, other: StepSet) -> StepSet {
  claim every step: Int { result.has(step) == (@has(step) or other.has(step)) }

  StepSet { ranges: @ranges + other.ranges }
}

pub fn StepSet.without(self, hole: StepRange) -> StepSet {
  claim every step: Int { result.has(step) == (@has(step) and not hole.has(step)) }

  var rest = StepSet {}
  for range in @ranges {
    if range.first < hole.first {
      rest.add(StepRange { ..range, last: min(range.last, hole.first - 1) })
    }

    if range.last > hole.last {
      rest.add(StepRange { ..range, first: max(range.first, hole.last + 1) })
    }
  }

  rest
}

pub fn StepSet.ascending(self) -> List<Size> {
  claim every step: Size { result.has(step) == @has(step) }

  ranges = @ascending_ranges()
  var all = List<Size>()
  for at, range in ranges {
    for next in range.first..range.last + 1 {
      invariant every step: Size {
        all.has(step) == (any_has(ranges[..at], step) or range.first <= step < next)
      }

      all.push(next)
    }
  }

  all
}

// Returns the fewest ranges that have these steps, in order.
pub fn StepSet.ascending_ranges(self) -> List<StepRange> {
  claim every step: Int { any_has(result, step) == @has(step) }

  ranges = @ranges.sorted_by(each => each.first)
  var sorted = StepSet {}
  for at, range in ranges {
    invariant every step: Int { sorted.has(step) == any_has(ranges[..at], step) }

    sorted.add(range)
  }

  sorted.ranges
}
