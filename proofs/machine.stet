// How single steps add up to a run.
part of machine

proof fn no_steps(program: Program, state: State) {
  claim reaches(program, state, state, 0, [])

  prove Trace { states: [state] }.shows(program, state, state, 0, [])
}

proof fn one_more_step(
  program: Program,
  from: State,
  last: State,
  to: State,
  count: Int,
  uses: [Use],
) {
  require reaches(program, from, last, count, uses), last.steps_to(program, to)

  spec all = uses + last.next_uses(program)
  claim reaches(program, from, to, count + 1, all)

  prove every trace: Trace {
    if trace.shows(program, from, last, count, uses) { reaches(program, from, to, count + 1, all) }
  } by {
    longer = Trace { states: trace.states + [to] }
    prove longer.states[..count + 1] == trace.states[..count] + [last]
    prove longer.shows(program, from, to, count + 1, all)
  }
}
