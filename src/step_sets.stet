// Sets of steps. They're kept as runs, since one diagnostic may be from any of thousands.

pub data Run { first: Size, last: Size } where first <= last

pub fn Run.of(step: Size) -> Run { Run { first: step, last: step } }

pub spec fn Run.has(self, step: Int) -> Bool { @first <= step <= @last }

pub spec fn any_has(runs: [Run], step: Int) -> Bool {
  any run in runs { run.has(step) }
}

// The runs may overlap, and are in the order that they were added.
pub type StepSet { runs: List<Run> = [] }

pub spec fn StepSet.has(self, step: Int) -> Bool { any_has(@runs, step) }

pub fn StepSet.new() -> StepSet { StepSet {} }

pub fn StepSet.add(edit self, run: Run) {
  claim every step: Int { @has(step) == ((old self).has(step) or run.has(step)) }

  if edit @runs.last() is some(latest)
      and run.first <= latest.last + 1
      and latest.first <= run.last + 1 {
    latest = Run { first: min(latest.first, run.first), last: max(latest.last, run.last) }
  } else {
    @runs.push(run)
  }
}

pub fn StepSet.union(self, other: StepSet) -> StepSet {
  claim every step: Int { result.has(step) == (@has(step) or other.has(step)) }

  StepSet { runs: @runs + other.runs }
}

pub fn StepSet.without(self, hole: Run) -> StepSet {
  claim every step: Int { result.has(step) == (@has(step) and not hole.has(step)) }

  var rest = StepSet {}
  for run in @runs {
    if run.first < hole.first { rest.add(Run { ..run, last: min(run.last, hole.first - 1) }) }
    if run.last > hole.last {
      rest.add(Run { ..run, first: max(run.first, hole.last + 1) })
    }
  }

  rest
}

pub fn StepSet.ascending(self) -> List<Size> {
  claim every step: Size { result.has(step) == @has(step) }

  runs = @ascending_runs()
  var all = List<Size>()
  for at, run in runs {
    for next in run.first..run.last + 1 {
      invariant every step: Size {
        all.has(step) == (any_has(runs[..at], step) or run.first <= step < next)
      }

      all.push(next)
    }
  }

  all
}

// Returns the fewest runs that have these steps, in order.
pub fn StepSet.ascending_runs(self) -> List<Run> {
  claim every step: Int { any_has(result, step) == @has(step) }

  runs = @runs.sorted_by(each => each.first)
  var sorted = StepSet {}
  for at, run in runs {
    invariant every step: Int { sorted.has(step) == any_has(runs[..at], step) }

    sorted.add(run)
  }

  sorted.runs
}
