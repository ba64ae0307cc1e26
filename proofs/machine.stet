// How single steps add up to a run, why a `cmov` gives what it should, and why a warning about an
// address is deserved.
part of machine

proof fn no_steps(program: Program, state: State) {
  claim reaches(program, state, state, 0, [])

  prove Trace { states: [state] }.shows(program, state, state, 0, [])
}

proof fn one_more_step(
  program: Program,
  from: State,
  last: State,
  to: State,
  count: Int,
  uses: [Use],
) {
  require reaches(program, from, last, count, uses), last.steps_to(program, to)

  spec all = uses + last.next_uses(program)
  claim reaches(program, from, to, count + 1, all)

  prove every trace: Trace {
    if trace.shows(program, from, last, count, uses) { reaches(program, from, to, count + 1, all) }
  } by {
    longer = Trace { states: trace.states + [to] }
    prove longer.shows(program, from, to, count + 1, all)
  }
}

proof fn runs_add_up(start: Machine, before: Machine, after: Machine, uses: [Use]) {
  require before.follows(start), identical(after.program, before.program)
  require reaches(before.program, before.state(), after.state(), after.steps - before.steps, uses)
  require after.reported() == before.reported() + uses

  claim after.follows(start)

  earlier = before.reported()[start.reported().size..]
  traces_join(
    start.program,
    start.state(),
    before.state(),
    after.state(),
    before.steps - start.steps,
    after.steps - before.steps,
    earlier,
    uses,
  )
}

proof fn traces_join(
  program: Program,
  from: State,
  middle: State,
  to: State,
  m: Int,
  n: Int,
  earlier: [Use],
  later: [Use],
) {
  require reaches(program, from, middle, m, earlier), reaches(program, middle, to, n, later)

  claim reaches(program, from, to, m + n, earlier + later)

  prove every first: Trace {
    every second: Trace {
      if first.shows(program, from, middle, m, earlier)
          and second.shows(program, middle, to, n, later) {
        reaches(program, from, to, m + n, earlier + later)
      }
    }
  } by {
    whole = Trace { states: first.states[..m] + second.states }
    prove identical(whole.states[..m + n], first.states[..m] + second.states[..n])
    prove whole.shows(program, from, to, m + n, earlier + later)
  }
}

proof fn choosing_gives_the_outcome(choice: Choice, kept: Word, offered: Word) {
  spec highest = choice.condition.highest()
  spec is_lone_bit = choice.offers_condition and highest.is_power_of_two()

  require choice.is_consistent()
  require kept == if choice.holds_condition { Word { bits: 0 } } else { choice.held }
  require offered == if is_lone_bit { Word { bits: highest } } else { choice.offered }

  claim word.choose(choice.condition, kept, offered) == choice.outcome()
}

proof fn sums_keep_doubt(x: Word, y: Word) {
  claim (word.apply(:add, x, y).unset == 0) == ((x.unset | y.unset) == 0)
  claim (x.raised(1).unset == 0) == ((x.unset & ~word.sign_bit) == 0)
  claim x.raised(1).bits == x.bits +% x.bits
}

proof fn flipping_moves_the_sum(state: State, base: u32, offset: u32) {
  require state.unset_in_address(base, offset) != 0

  claim state.has_uncertain_sum(base, offset)

  (a, b) = (state.get(base), state.get(offset))
  if base == offset {
    moves_the_sum(state, base, offset, a.bits ^ a.unset, a.bits ^ a.unset)
  } else if a.unset != 0 {
    moves_the_sum(state, base, offset, a.bits ^ a.unset, b.bits)
  } else {
    moves_the_sum(state, base, offset, a.bits, b.bits ^ b.unset)
  }
}

proof fn moves_the_sum(state: State, base: u32, offset: u32, x: u64, y: u64) {
  require word.could_be(state.get(base), x), word.could_be(state.get(offset), y)
  require base != offset or x == y, x +% y != state.get(base).bits +% state.get(offset).bits

  claim state.has_uncertain_sum(base, offset)
}
