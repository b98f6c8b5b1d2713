type Step = Int where 0 <= it < 24
type Extra = Int where 0 <= it < 4
data Drawn { first: Step, extra: Extra }

fn Drawn.range(self) -> StepRange { StepRange { first: @first, last: @first + @extra } }

fn Drawn.has(self, step: Int) -> Bool { @first <= step <= @first + @extra }

fn set_of(all: [Drawn]) -> StepSet {
  var set = StepSet.new()
  for each in all { set.add(each.range()) }
  set
}

test "a set has what was added and not taken out, in ranges that ascend and don't touch" (
  some_ranges: List<Drawn>,
  more_ranges: List<Drawn>,
  hole: Drawn,
) {
  ranges = set_of(some_ranges).union(set_of(more_ranges)).without(hole.range()).ascending_ranges()
  for step in 0..30 {
    was_added = (some_ranges + more_ranges).any(each => each.has(step))
    expect ranges.any(range => range.first <= step <= range.last)
      == (was_added and not hole.has(step))
  }

  for index in 1..ranges.size { expect ranges[index - 1].last + 1 < ranges[index].first }
}
