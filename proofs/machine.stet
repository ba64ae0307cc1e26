// How single steps add up to a run.
part of machine

proof fn no_steps(program: Program, state: State) {
  claim reaches(program, state, state, 0, [])

  prove Trace { states: [state] }.shows(program, state, state, 0, [])
}

proof fn one_more_step(
  program: Program,
  from: State,
  last: State,
  to: State,
  count: Int,
  uses: [Use],
) {
  require reaches(program, from, last, count, uses), last.steps_to(program, to)

  spec all = uses + last.next_uses(program)
  claim reaches(program, from, to, count + 1, all)

  prove every trace: Trace {
    if trace.shows(program, from, last, count, uses) { reaches(program, from, to, count + 1, all) }
  } by {
    longer = Trace { states: trace.states + [to] }
    prove longer.shows(program, from, to, count + 1, all)
  }
}

proof fn runs_add_up(start: Machine, before: Machine, after: Machine, uses: [Use]) {
  require before.follows(start), identical(after.program, before.program)
  require reaches(before.program, before.state(), after.state(), after.steps - before.steps, uses)
  require after.reported() == before.reported() + uses

  claim after.follows(start)

  earlier = before.reported()[start.reported().size..]
  traces_join(
    start.program,
    start.state(),
    before.state(),
    after.state(),
    before.steps - start.steps,
    after.steps - before.steps,
    earlier,
    uses,
  )
}

proof fn traces_join(
  program: Program,
  from: State,
  middle: State,
  to: State,
  m: Int,
  n: Int,
  earlier: [Use],
  later: [Use],
) {
  require reaches(program, from, middle, m, earlier), reaches(program, middle, to, n, later)

  claim reaches(program, from, to, m + n, earlier + later)

  prove every first: Trace {
    every second: Trace {
      if first.shows(program, from, middle, m, earlier)
          and second.shows(program, middle, to, n, later) {
        reaches(program, from, to, m + n, earlier + later)
      }
    }
  } by {
    whole = Trace { states: first.states[..m] + second.states }
    prove identical(whole.states[..m + n], first.states[..m] + second.states[..n])
    prove whole.shows(program, from, to, m + n, earlier + later)
  }
}
