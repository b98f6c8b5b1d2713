type Step = Int where 0 <= it < 24
type Extra = Int where 0 <= it < 4
data Drawn { first: Step, extra: Extra }

fn Drawn.run(self) -> Run { Run { first: @first, last: @first + @extra } }

fn Drawn.has(self, step: Int) -> Bool { @first <= step <= @first + @extra }

fn set_of(all: [Drawn]) -> StepSet {
  var set = StepSet.new()
  for each in all { set.add(each.run()) }
  set
}

test "a set has what was added and not taken out, in runs that ascend and don't touch" (
  some_runs: List<Drawn>,
  more_runs: List<Drawn>,
  hole: Drawn,
) {
  runs = set_of(some_runs).union(set_of(more_runs)).without(hole.run()).ascending_runs()
  for step in 0..30 {
    was_added = (some_runs + more_runs).any(each => each.has(step))
    expect runs.any(run => run.first <= step <= run.last) == (was_added and not hole.has(step))
  }

  for index in 1..runs.size { expect runs[index - 1].last + 1 < runs[index].first }
}
