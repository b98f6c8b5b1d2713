// Sets of steps. They're kept as runs, since one diagnostic may be from any of thousands.

pub data Run { first: Size, last: Size } where first <= last

pub fn Run.of(step: Size) -> Run { Run { first: step, last: step } }

// The runs may overlap, and are in the order that they were added.
pub type StepSet { runs: List<Run> = [] }

pub fn StepSet.new() -> StepSet { StepSet {} }

pub fn StepSet.add(edit self, run: Run) {
  if edit @runs.last() is some(latest)
      and run.first <= latest.last + 1
      and latest.first <= run.last + 1 {
    latest = Run { first: min(latest.first, run.first), last: max(latest.last, run.last) }
  } else {
    @runs.push(run)
  }
}

pub fn StepSet.union(self, other: StepSet) -> StepSet { StepSet { runs: @runs + other.runs } }

pub fn StepSet.without(self, hole: Run) -> StepSet {
  var rest = StepSet {}
  for run in @runs {
    if run.first < hole.first { rest.add(Run { ..run, last: min(run.last, hole.first - 1) }) }
    if run.last > hole.last {
      rest.add(Run { ..run, first: max(run.first, hole.last + 1) })
    }
  }

  rest
}

pub fn StepSet.ascending(self) -> List<Size> {
  var all = List<Size>()
  for run in @ascending_runs() {
    for step in run.first..=run.last { all.push(step) }
  }

  all
}

// Returns the fewest runs that have these steps, in order.
pub fn StepSet.ascending_runs(self) -> List<Run> {
  var sorted = StepSet {}
  for run in @runs.sorted_by(each => each.first) { sorted.add(run) }
  sorted.runs
}
