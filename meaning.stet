// What each instruction does and when it warns, as README.md and NOTES.md say. This is only for
// claims, and both `step` and the inner loop are proved to follow it.
part of machine

// All that a program can see or change. While an instruction is running, `next` is the one after
// it.
spec data State {
  next: Int,
  slots: List<Word>,
  calls: List<Call>,
  memory: Memory,
  heap: Allocator,
  input: List<u8>,
  output: List<u8>,
  is_halted: Bool,
  has_faulted: Bool,
}

spec fn Machine.state(self) -> State {
  State {
    next: @next,
    slots: @slots,
    calls: @calls,
    memory: @memory,
    heap: @heap,
    input: @input.items(),
    output: @output,
    is_halted: @is_halted,
    has_faulted: @fault is not none,
  }
}

// Whether this machine is ready to start, with every register and byte unset, and each constant in
// the slot that the assembler gave it.
spec fn Machine.is_fresh(self, program: Program, options: Options) -> Bool {
  stack_top = page_size + options.stack_size.round_up(page_size)
  size = stack_top + options.heap_size.round_up(page_size)
  identical(@program, program)
    and @next == 0
    and @steps == 0
    and not @is_halted
    and @fault is none
    and @calls.is_empty()
    and @output.is_empty()
    and @reported().is_empty()
    and @input.items() == options.input
    and identical(@heap, Allocator.new(stack_top, size))
    and @slots.size == first_constant + program.constants.size
    and (every number in 0..register_count { @slots[number].unset == word.all_bits })
    and @slots[stack_pointer] == Word { bits: u64(stack_top) }
    and (every at, bits in program.constants { @slots[first_constant + at] == Word { bits } })
    and @memory.size == size
    and every at in 0..size { @memory.byte(at).unset == 0xff }
}

// Whether this is what `start` turns into as it runs, with a warning for each use on the way.
pub spec fn Machine.follows(self, start: Machine) -> Bool {
  identical(@program, start.program)
    and start.reported().is_prefix_of(@reported())
    and reaches(
      @program,
      start.state(),
      @state(),
      @steps - start.steps,
      @reported()[start.reported().size..],
    )
}

// Whether the program has faulted, and the caller has been given all of its warnings.
pub spec fn Machine.has_crashed(self) -> Bool { @fault is not none and @warnings.is_empty() }

// The uses that the caller has been told of, and then those that are waiting.
pub spec fn Machine.reported(self) -> List<Use> {
  @told + @warnings.items().map(warning => warning.use)
}

// Whether `count` instructions can take the program from one state to another, and warn of `uses`.
spec fn reaches(program: Program, from: State, to: State, count: Int, uses: [Use]) -> Bool {
  opaque

  any trace: Trace { trace.shows(program, from, to, count, uses) }
}

// The states that a run passes through.
spec data Trace { states: List<State> }

spec fn Trace.shows(
  self,
  program: Program,
  from: State,
  to: State,
  count: Int,
  uses: [Use],
) -> Bool {
  opaque

  count >= 0
    and @states.size == count + 1
    and identical(@states[0], from)
    and identical(@states[count], to)
    and (every n in 0..count { @states[n].steps_to(program, @states[n + 1]) })
    and uses == @states[..count].flat_map(state => state.next_uses(program))
}

spec fn State.next_uses(self, program: Program) -> List<Use> {
  if program.instructions.get(@next) is some(given) { @uses(given) } else { [] }
}

// An instruction that faults changes nothing else.
spec fn State.steps_to(self, program: Program, after: State) -> Bool {
  opaque

  given = program.instructions.get(@next) else return false
  running = State { ..self, next: @next + 1 }
  not @is_halted
    and not @has_faulted
    and @faults(given, program.instructions.size) == after.has_faulted
    and if after.has_faulted {
      identical(after, State { ..running, has_faulted: true })
    } else {
      running.leads_to(given, after)
    }
}

// Whether this is what `before` turns into when it runs an instruction.
spec fn Machine.has_run(self, before: Machine, given: Instruction, has_faulted: Bool) -> Bool {
  opaque

  state = before.state()
  @has_warned(before, state.uses(given))
    and state.faults(given, before.program.instructions.size) == has_faulted
    and if has_faulted { identical(@state(), state) } else { state.leads_to(given, @state()) }
}

spec fn State.get(self, slot: Int) -> Word { @slots.get(slot) else Word { bits: 0 } }

spec fn State.operands(self, given: Instruction) -> (Word, Word, Word) {
  (@get(given.a), @get(given.b), @get(given.c))
}

spec fn State.sp(self) -> u64 { @get(stack_pointer).bits }

// The warnings that an instruction gives, in order, even if it then faults.
spec fn State.uses(self, given: Instruction) -> List<Use> {
  (x, y, z) = @operands(given)
  match given.action() {
    :branch(comparison, _) => use_of(:branch, word.apply(comparison, x, y).unset)
    :jump | :call => use_of(:branch, x.unset)
    :load(_) => use_of(:address, @unset_in_address(given.b, given.c))
    :store(_) => use_of(:address, @unset_in_address(given.a, given.b))
    :copy_bytes => use_of_range(x.unset | y.unset, z)
    :fill => use_of_range(x.unset, z)
    :enter | :free => use_of(:address, x.unset)
    :allocate => use_of(:address, y.unset)
    :output => use_of(:output, x.unset & 0xff)
    :print => use_of(:output, x.unset)
    :write => use_of_range(x.unset, y)
      + if @holds(x.bits, y.bits) and @memory.has_unset(x.bits, y.bits) { [:output] } else { [] }
    :move | :move_if | :calculate(_) | :return_back | :halt | :input => []
  }
}

// The operands' unset bits that count. Adding a register to itself drops its top bit.
spec fn State.unset_in_address(self, base: u32, offset: u32) -> u64 {
  unset = @get(base).unset | @get(offset).unset
  if base == offset { unset & ~word.sign_bit } else { unset }
}

spec fn use_of(use: Use, unset: u64) -> List<Use> {
  if unset == 0 { [] } else { [use] }
}

spec fn use_of_range(unset_in_starts: u64, size: Word) -> List<Use> {
  if size == Word { bits: 0 } { [] } else { use_of(:address, unset_in_starts | size.unset) }
}

// Whether a range is inside memory. An empty one always is.
spec fn State.holds(self, start: Int, size: Int) -> Bool {
  size == 0 or start + size <= @memory.size
}

spec fn State.has_stack_for(self, size: Int) -> Bool { @sp() - size >= page_size }

// Whether an instruction faults, in a program of `count` instructions.
spec fn State.faults(self, given: Instruction, count: Int) -> Bool {
  (x, y, z) = @operands(given)
  match given.action() {
    :jump => x.bits >= count
    :call => x.bits >= count or not @has_stack_for(call_size)
    :return_back => @calls.is_empty()
    :load(width) => not @holds(y.bits +% z.bits, width)
    :store(width) => not @holds(x.bits +% y.bits, width)
    :copy_bytes => not @holds(x.bits, z.bits) or not @holds(y.bits, z.bits)
    :fill => not @holds(x.bits, z.bits)
    :write => not @holds(x.bits, y.bits)
    :enter => not @has_stack_for(x.bits)
    :allocate => @allocation(y.bits) is none
    :free => @freeing(x.bits) is none
    :move | :move_if | :calculate(_) | :branch(_, _) | :halt | :input | :output | :print => false
  }
}

// Whether an instruction that doesn't fault can turn this state into `after`.
spec fn State.leads_to(self, given: Instruction, after: State) -> Bool {
  (x, y, z) = @operands(given)
  written = after.get(given.a)
  stored = State { ..self, memory: after.memory }
  match given.action() {
    :move => identical(after, @with_slot(given.a, y))
    :move_if => identical(after, @with_slot(given.a, @choice(given).outcome()))
    :calculate(operation) => identical(after, @with_slot(given.a, word.apply(operation, y, z)))
    :branch(comparison, answer) => {
      is_taken = (word.compute(comparison, x.bits, y.bits) == 1) == answer
      identical(after, State { ..self, next: if is_taken { given.c } else { @next } })
    }
    :jump => identical(after, State { ..self, next: x.bits })
    :call => after.calls.last() is some(call)
      and call.return_to == @next
      and call.stack_pointer == @sp()
      and identical(after, State {
        ..@with_sp(@sp() -% call_size),
        next: x.bits,
        calls: @calls + [call],
      })
    :return_back => @calls.last() is some(call) and identical(after, State {
      ..@with_sp(call.stack_pointer),
      next: call.return_to,
      calls: @calls[..@calls.size - 1],
    })
    :halt => identical(after, State { ..self, is_halted: true })
    :load(width) => identical(after, @with_slot(given.a, written))
      and @memory.gives(y.bits +% z.bits, width, written)
    :store(width) =>
      identical(after, stored) and after.memory.has_stored(@memory, x.bits +% y.bits, width, z)
    :copy_bytes =>
      identical(after, stored) and after.memory.has_copied(@memory, x.bits, y.bits, z.bits)
    :fill =>
      identical(after, stored) and after.memory.has_filled(@memory, x.bits, z.bits, y.byte(0))
    :enter => after.sp() == @sp() - in_whole_words(x.bits)
      and identical(after, stored.with_sp(after.sp()))
      and after.memory.has_marked(@memory, after.sp(), in_whole_words(x.bits), 0xff)
    :allocate => @allocation(y.bits) is some((heap, address))
      and identical(after, State { ..stored.with_slot(given.a, Word { bits: u64(address) }), heap })
      and after.memory.has_marked(@memory, address, max(8, in_whole_words(y.bits)), 0xff)
    :free => @freeing(x.bits) is some(heap) and identical(after, State { ..self, heap })
    :input => if @input.first() is some(byte) {
      identical(after, State { ..@with_slot(given.a, Word { bits: byte }), input: @input[1..] })
    } else {
      identical(after, @with_slot(given.a, Word { bits: word.all_bits }))
    }
    :output => identical(after, @with_output([u8.wrap(x.bits)]))
    :print => identical(after, @with_output(signed_decimal(Int.wrap(x.bits)) + ['\n']))
    :write => identical(after, @with_output(@memory.contents_of(x.bits, y.bits)))
  }
}

// A `cmov`'s operands, and whether either value is the very register that's the condition.
spec data Choice {
  held: Word,
  condition: Word,
  offered: Word,
  holds_condition: Bool,
  offers_condition: Bool,
}

spec fn State.choice(self, given: Instruction) -> Choice {
  Choice {
    held: @get(given.a),
    condition: @get(given.b),
    offered: @get(given.c),
    holds_condition: given.a == given.b,
    offers_condition: given.c == given.b,
  }
}

// One register holds only one word.
spec fn Choice.is_consistent(self) -> Bool {
  (if @holds_condition { @held == @condition }) and if @offers_condition { @offered == @condition }
}

// What's left in the register. If that could go either way, a value that's also the condition has
// the bits that going its way would take.
spec fn Choice.outcome(self) -> Word {
  opaque

  Word { bits, unset } = @condition
  if (bits | unset) == 0 { return @held }
  if (bits & ~unset) != 0 { return @offered }

  is_one_bit = (unset & (unset -% 1)) == 0
  if_zero = if @holds_condition { Word { bits: 0 } } else { @held }
  if_not = if @offers_condition and is_one_bit { Word { bits: unset } } else { @offered }
  Word {
    bits: if bits == 0 { @held.bits } else { @offered.bits },
    unset: if_zero.unset | if_not.unset | (if_zero.bits ^ if_not.bits),
  }
}

// Where a block goes is up to the allocator, which is only asked about sizes and addresses.
spec fn State.allocation(self, size: u64) -> (Allocator, Size)? {
  if size > @memory.size { return none }
  (heap, address) = @heap.after_allocating(Int(size))
  (heap, try address)
}

spec fn State.freeing(self, address: u64) -> Allocator? {
  if address >= @memory.size { return none }
  (heap, is_freed) = @heap.after_freeing(Int(address))
  if is_freed { heap } else { none }
}

spec fn State.with_slot(self, slot: Int, held: Word) -> State {
  if 0 <= slot < @slots.size {
    State { ..self, slots: @slots.with_item_at(slot, held) }
  } else {
    self
  }
}

spec fn State.with_sp(self, bits: u64) -> State {
  @with_slot(stack_pointer, Word { ..@get(stack_pointer), bits })
}

spec fn State.with_output(self, bytes: [u8]) -> State { State { ..self, output: @output + bytes } }

spec fn in_whole_words(size: Int) -> Int { (size + 7) / 8 * 8 }

// Whether this machine's warnings are those of `before`, and then one for each of the uses, which
// names the step, the instruction and the calls that `before` was running.
spec fn Machine.has_warned(self, before: Machine, uses: [Use]) -> Bool {
  (earlier, all) = (before.warnings.items(), @warnings.items())
  all.size == earlier.size + uses.size and all[..earlier.size] == earlier and every n, use in uses {
    all[earlier.size + n].use == use
      and all[earlier.size + n].step == before.steps
      and before.is_at(all[earlier.size + n].site)
  }
}

// This and `is_under` say 8, as README.md does, so that a change to `max_calls` fails their proofs.
spec fn Machine.is_at(self, site: Site) -> Bool {
  @program.place_of(@next - 1) == site.place
    and site.called_from.size == min(@calls.size, 8)
    and site.has_more_calls == (@calls.size > 8)
    and every n, place in site.called_from {
      @program.place_of(@calls[@calls.size - 1 - n].return_to - 1) == place.value
    }
}

// Whether a chain has the calls that are running.
spec fn Machine.is_under(self, chain: Chain) -> Bool {
  chain.has_more == (@calls.size > 8) and every n in 0..8 {
    chain.returns[n] == if n < @calls.size { @calls[@calls.size - 1 - n].return_to } else { 0 }
  }
}

// Whether other garbage could give two operands another sum. One slot holds only one number.
spec fn State.has_uncertain_sum(self, base: u32, offset: u32) -> Bool {
  (a, b) = (@get(base), @get(offset))
  any x: u64 {
    any y: u64 {
      word.could_be(a, x)
        and word.could_be(b, y)
        and (base != offset or x == y)
        and x +% y != a.bits +% b.bits
    }
  }
}

// A load or a store warns only if garbage could really move it.
pub proof fn no_false_address_warning(machine: Machine, given: Instruction) {
  spec state = machine.state()

  require not state.uses(given).is_empty()

  claim if given.action() is :load(_) { state.has_uncertain_sum(given.b, given.c) }
  claim if given.action() is :store(_) { state.has_uncertain_sum(given.a, given.b) }

  // In either case, it's enough to flip all of one operand's unset bits.
  if given.action() is :load(_) { flipping_moves_the_sum(state, given.b, given.c) }
  if given.action() is :store(_) { flipping_moves_the_sum(state, given.a, given.b) }
}
