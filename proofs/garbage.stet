// Why a run that gives no warning would have gone the same way with any other garbage.
part of machine

// Whether the two differ only in what this one calls unset bits.
spec fn State.could_be(self, other: State) -> Bool {
  identical(other, State { ..self, slots: other.slots, memory: other.memory })
    and slots_could_be(@slots, other.slots)
    and memory_could_be(@memory, other.memory)
    and @get(stack_pointer).unset == 0
}

spec fn slots_could_be(slots: [Word], others: [Word]) -> Bool {
  slots.size == others.size
    and every slot in 0..slots.size { word_could_be(slots[slot], others[slot]) }
}

spec fn memory_could_be(one: Memory, other: Memory) -> Bool {
  one.size == other.size and every at in 0..one.size { word_could_be(one.byte(at), other.byte(at)) }
}

spec fn word_could_be(one: Word, other: Word) -> Bool {
  opaque

  word.could_be(one, other.bits)
}

proof fn bytes_could_be(one: Word, other: Word) {
  claim word_could_be(one, other) == every n in 0..8 { word_could_be(one.byte(n), other.byte(n)) }
}

proof fn unset_bytes_could_be(one: Memory, other: Memory, at: Int) {
  spec unset = Word { bits: one.byte(at).bits, unset: 0xff }
  claim word_could_be(unset, other.byte(at))
  claim word_could_be(unset, Word { bits: other.byte(at).bits, unset: 0xff })
}

proof fn set_bits_agree(one: Word, other: Word) {
  require word_could_be(one, other)

  claim if one.unset == 0 { one.bits == other.bits }
  claim if (one.unset & 0xff) == 0 { u8.wrap(one.bits) == u8.wrap(other.bits) }
}

// An instruction with no warning makes the same decisions in both.
spec fn State.decides_as(self, other: State, given: Instruction) -> Bool {
  (x, y, z) = @operands(given)
  (other_x, other_y, other_z) = other.operands(given)
  (same_x, same_y, same_z) =
    (x.bits == other_x.bits, y.bits == other_y.bits, z.bits == other_z.bits)
  @sp() == other.sp() and match given.action() {
    :branch(comparison, _) => word.compute(comparison, x.bits, y.bits)
      == word.compute(comparison, other_x.bits, other_y.bits)
    :jump | :call | :enter | :free | :print => same_x
    :load(_) => y.bits +% z.bits == other_y.bits +% other_z.bits
    :store(_) => x.bits +% y.bits == other_x.bits +% other_y.bits
    :copy_bytes => same_z and (z.bits == 0 or same_x and same_y)
    :fill => same_z and (z.bits == 0 or same_x)
    :write => same_y and (y.bits == 0 or same_x)
    :allocate => same_y
    :output => u8.wrap(x.bits) == u8.wrap(other_x.bits)
    :move | :move_if | :calculate(_) | :return_back | :halt | :input => true
  }
}

proof fn operands_could_be(one: State, other: State, slot: Int) {
  require one.could_be(other)

  claim word_could_be(one.get(slot), other.get(slot))
  claim if one.get(slot).unset == 0 { one.get(slot).bits == other.get(slot).bits }
  claim if (one.get(slot).unset & 0xff) == 0 {
    u8.wrap(one.get(slot).bits) == u8.wrap(other.get(slot).bits)
  }
}

proof fn results_could_be(operation: Operation, x: Word, y: Word, other_x: Word, other_y: Word) {
  require word_could_be(x, other_x), word_could_be(y, other_y)

  claim word_could_be(word.apply(operation, x, y), word.apply(operation, other_x, other_y))

  word.each_rule_covers(operation, x, y, other_x.bits, other_y.bits)
}

// A bit that a `cmov` leaves set is the same whatever garbage its operands held.
proof fn no_choice_hides_garbage(choice: Choice, held: u64, condition: u64, offered: u64) {
  require word.could_be(choice.held, held), word.could_be(choice.offered, offered)
  require word.could_be(choice.condition, condition), choice.is_consistent()
  require if choice.holds_condition { held == condition }
  require if choice.offers_condition { offered == condition }

  claim word.could_be(choice.outcome(), if condition == 0 { held } else { offered })

  Word { bits, unset } = choice.condition
  zero_or_not(choice.condition, condition)
  if_zero = if choice.holds_condition { Word { bits: 0 } } else { choice.held }
  if_not = if choice.offers_condition and (unset & (unset -% 1)) == 0 {
    Word { bits: unset }
  } else {
    choice.offered
  }

  if (bits | unset) != 0 and (bits & ~unset) == 0 {
    zero_or_not(choice.condition, bits)
    either_could_be(
      if_zero,
      if_not,
      if bits == 0 { choice.held.bits } else { choice.offered.bits },
      if condition == 0 { held } else { offered },
    )
  }
}

proof fn zero_or_not(condition: Word, number: u64) {
  require word.could_be(condition, number)

  spec has_known_one = (condition.bits & ~condition.unset) != 0
  spec is_one_bit = (condition.unset & (condition.unset -% 1)) == 0
  claim if (condition.bits | condition.unset) == 0 { number == 0 }
  claim if has_known_one { number != 0 }
  claim if not has_known_one and is_one_bit and number != 0 { number == condition.unset }
}

proof fn either_could_be(a: Word, b: Word, bits: u64, number: u64) {
  require word.could_be(a, bits) or word.could_be(b, bits)
  require word.could_be(a, number) or word.could_be(b, number)

  claim word.could_be(Word { bits, unset: a.unset | b.unset | (a.bits ^ b.bits) }, number)
}

proof fn outcomes_could_be(one: Choice, other: Choice) {
  require one.holds_condition == other.holds_condition,
    one.offers_condition == other.offers_condition
  require one.is_consistent(), other.is_consistent(), word_could_be(one.condition, other.condition)
  require word_could_be(one.held, other.held), word_could_be(one.offered, other.offered)

  claim word_could_be(one.outcome(), other.outcome())

  no_choice_hides_garbage(one, other.held.bits, other.condition.bits, other.offered.bits)
}

proof fn quiet_addresses_agree(one: State, other: State, base: u32, offset: u32) {
  require word_could_be(one.get(base), other.get(base))
  require word_could_be(one.get(offset), other.get(offset))
  require one.unset_in_address(base, offset) == 0

  claim one.get(base).bits +% one.get(offset).bits == other.get(base).bits +% other.get(offset).bits

  if base != offset { set_bits_agree(one.get(base), other.get(base)) }
}

proof fn quiet_decisions_agree(one: State, other: State, given: Instruction) {
  require one.could_be(other), one.uses(given).is_empty()

  claim one.decides_as(other, given) by { cases given.action() }

  operands_could_be(one, other, given.a)
  operands_could_be(one, other, given.b)
  operands_could_be(one, other, given.c)
  operands_could_be(one, other, stack_pointer)
  if given.action() is :load(_) { quiet_addresses_agree(one, other, given.b, given.c) }
  if given.action() is :store(_) { quiet_addresses_agree(one, other, given.a, given.b) }
  if given.action() is :branch(comparison, _) {
    (x, y) = (one.get(given.a), one.get(given.b))
    (other_x, other_y) = (other.get(given.a), other.get(given.b))
    results_could_be(comparison, x, y, other_x, other_y)
    set_bits_agree(word.apply(comparison, x, y), word.apply(comparison, other_x, other_y))
  }
}

// An instruction runs in both states, with no fault, and with no warning in the first.
spec data QuietPair {
  given: Instruction,
  one: State,
  other: State,
  after: State,
  other_after: State,
}

spec fn QuietPair.is_valid(self, count: Int) -> Bool {
  @one.could_be(@other)
    and @one.uses(@given).is_empty()
    and @one.decides_as(@other, @given)
    and not @one.faults(@given, count)
    and @one.leads_to(@given, @after)
    and @other.leads_to(@given, @other_after)
}

proof fn quiet_slots_agree(pair: QuietPair, count: Int) {
  require pair.is_valid(count)

  claim slots_could_be(pair.after.slots, pair.other_after.slots)

  QuietPair { given, one, other, after, other_after } = pair
  operands_could_be(one, other, given.c)
  (_, y, z) = one.operands(given)
  (_, other_y, other_z) = other.operands(given)
  prove every held: Word { word_could_be(held, held) }

  if given.action() is :calculate(operation) { results_could_be(operation, y, z, other_y, other_z) }
  if given.action() is :move_if { outcomes_could_be(one.choice(given), other.choice(given)) }

  if given.action() is :load(width) {
    loads_could_be(
      one.memory,
      other.memory,
      y.bits +% z.bits,
      width,
      after.get(given.a),
      other_after.get(given.a),
    )
  }
}

proof fn loads_could_be(
  one: Memory,
  other: Memory,
  address: Int,
  width: Int,
  loaded: Word,
  other_loaded: Word,
) {
  require memory_could_be(one, other), 0 <= address, address + width <= one.size
  require one.gives(address, width, loaded), other.gives(address, width, other_loaded)

  claim word_could_be(loaded, other_loaded)

  prove word_could_be(Word { bits: 0 }, Word { bits: 0 })

  bytes_could_be(loaded, other_loaded)
}

proof fn quiet_memories_agree(pair: QuietPair, count: Int) {
  require pair.is_valid(count)

  claim memory_could_be(pair.after.memory, pair.other_after.memory)

  QuietPair { given, one, other, .. } = pair
  operands_could_be(one, other, given.b)
  operands_could_be(one, other, given.c)
  bytes_could_be(one.get(given.b), other.get(given.b))
  bytes_could_be(one.get(given.c), other.get(given.c))
  prove every at in 0..one.memory.size {
    word_could_be(
      Word { bits: one.memory.byte(at).bits, unset: 0xff },
      Word { bits: other.memory.byte(at).bits, unset: 0xff },
    )
  } by {
    // It's true without this, but only found by a long search.
    unset_bytes_could_be(one.memory, other.memory, at)
  }
}

proof fn quiet_effects_agree(pair: QuietPair, count: Int) {
  require pair.is_valid(count)
  require if pair.given.has_destination() { pair.given.a < register_count }

  claim identical(pair.other_after, State {
    ..pair.after,
    slots: pair.other_after.slots,
    memory: pair.other_after.memory,
  }) by {
    cases pair.given.action()
  }

  claim pair.after.get(stack_pointer).unset == 0 by { cases pair.given.action() }

  QuietPair { given, one, other, .. } = pair
  if given.action() is :write {
    (x, y, _) = one.operands(given)
    prove every at in Int(x.bits)..x.bits + y.bits {
      one.memory.byte(at).bits == other.memory.byte(at).bits
    } by {
      set_bits_agree(one.memory.byte(at), other.memory.byte(at))
    }
  }
}

proof fn quiet_steps_agree(
  program: Program,
  one: State,
  other: State,
  after: State,
  other_after: State,
) {
  require one.could_be(other), one.next_uses(program).is_empty()
  require one.steps_to(program, after), other.steps_to(program, other_after)

  claim after.could_be(other_after)

  if program.instructions.get(one.next) is some(given) {
    (running, other_running) =
      (State { ..one, next: one.next + 1 }, State { ..other, next: one.next + 1 })
    quiet_decisions_agree(one, other, given)
    prove after.has_faulted == other_after.has_faulted
    if not after.has_faulted {
      pair = QuietPair { given, one: running, other: other_running, after, other_after }
      quiet_slots_agree(pair, program.instructions.size)
      quiet_memories_agree(pair, program.instructions.size)
      quiet_effects_agree(pair, program.instructions.size)
    }
  }
}

proof fn quiet_traces_agree(program: Program, one: [State], other: [State], count: Int) {
  require 0 <= count < one.size, count < other.size, one[0].could_be(other[0])
  require every n in 0..count {
    one[n].steps_to(program, one[n + 1])
      and other[n].steps_to(program, other[n + 1])
      and one[n].next_uses(program).is_empty()
  }

  claim one[count].could_be(other[count])

  if count > 0 {
    quiet_traces_agree(program, one, other, count - 1)
    quiet_steps_agree(program, one[count - 1], other[count - 1], one[count], other[count])
  }
}

spec fn State.has_stopped(self) -> Bool { @is_halted or @has_faulted }

// If the two runs differ in length, it's only because the shorter one was paused.
pub proof fn quiet_runs_agree(
  start: Machine,
  end: Machine,
  other_start: Machine,
  other_end: Machine,
) {
  require identical(start.program, other_start.program), start.state().could_be(other_start.state())
  require end.follows(start), other_end.follows(other_start), end.reported() == start.reported()

  spec count = end.steps - start.steps
  spec other_count = other_end.steps - other_start.steps
  spec uses = other_end.reported()[other_start.reported().size..]
  claim ends_alike(end.state(), other_end.state(), count, other_count)

  prove every one: Trace {
    every other: Trace {
      if one.shows(start.program, start.state(), end.state(), count, [])
          and other.shows(
            start.program,
            other_start.state(),
            other_end.state(),
            other_count,
            uses,
          ) {
        ends_alike(end.state(), other_end.state(), count, other_count)
      }
    }
  } by {
    shorter = min(count, other_count)
    prove every n in 0..count { one.states[n].next_uses(start.program).is_empty() }
    quiet_traces_agree(start.program, one.states, other.states, shorter)
    if count < other_count {
      prove other.states[count].steps_to(start.program, other.states[count + 1])
    }

    if other_count < count {
      prove one.states[other_count].steps_to(start.program, one.states[other_count + 1])
    }
  }
}

spec fn ends_alike(one: State, other: State, count: Int, other_count: Int) -> Bool {
  if count < other_count {
    not one.has_stopped()
  } else if other_count < count {
    not other.has_stopped()
  } else {
    one.could_be(other)
  }
}

pub proof fn fresh_machines_agree(
  program: Program,
  options: Options,
  garbage: u64,
  one: Machine,
  other: Machine,
) {
  require one.is_fresh(program, options), other.is_fresh(program, Options { ..options, garbage })

  claim one.state().could_be(other.state())

  prove every at in 0..one.memory.size {
    word_could_be(one.memory.byte(at), other.memory.byte(at))
  } by {
    unset_bytes_could_be(one.memory, other.memory, at)
  }

  prove every held: Word { word_could_be(held, held) }
}
