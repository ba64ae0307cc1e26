// Some of the bytes of a range, in a summary whose size doesn't depend on how many there are.

const max_runs = 8

// Bytes that are next to each other. Both ends are included.
pub data Run { first: Int, last: Int }

// `count` covers all the bytes, and `runs` has the first 8 runs of them.
pub data Offsets { count: Int = 0, runs: List<Run> = [], has_more_runs: Bool = false }

// Offsets have to be added in rising order.
internal fn Offsets.add(edit self, offset: Int) {
  @count += 1
  if edit @runs.last() is some(run) and run.last + 1 == offset {
    run.last = offset
  } else if @runs.size < max_runs {
    @runs.push(Run { first: offset, last: offset })
  } else {
    @has_more_runs = true
  }
}

Offsets is Shown {
  fn text(self) -> Text {
    var parts =
      @runs.map(run => if run.first == run.last { "{run.first}" } else { "{run.first}-{run.last}" })
    if @has_more_runs { parts.push("...") }
    "{parts.join(", ")} ({@count} in all)"
  }
}
