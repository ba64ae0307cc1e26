// The machine: runs a program, and warns when an unset bit reaches a branch, an address or output.
part meaning, sprint, proofs/machine, proofs/garbage

import ./allocator { Allocator }
import ./chain { Chain, max_calls }
import ./culprits { Culprits, Gathering }
import ./instruction { Instruction, first_constant, register_count, stack_pointer }
import ./memory { Memory, Width, page_size }
import ./messages { Fault, Problem, Site, Use, Warning }
import ./program { Program }
import ./suspects { Offer }
import ./tracking
import ./value { Blame, Reservation, Value }
import ./word { Operation, Word }

// Memory is one page for globals, then the stack, then the heap. An origin keeps an address in 32
// bits, so these limits hold the total to 4 GiB.
pub type StackSize = Int where 0 <= it <= (1 << 30) - page_size
pub type HeapSize = Int where 0 <= it <= 3 << 30

pub data Options {
  input: List<u8> = [],
  stack_size: StackSize = 1 << 20,  // In bytes, and rounded up to whole pages, as the heap's is.
  heap_size: HeapSize = 64 << 20,
  garbage: u64 = 0,  // What each register and each word of memory really holds at the start.
}

pub type Status = halted | paused

pub type Register = Int where 0 <= it < register_count

// A call takes this much stack, so that endless recursion overflows it. Its return address is kept
// outside memory, where a stray store can't reach it.
const call_size = 8

// A call returns to the instruction after it, which is never the first.
type ReturnPoint = u32 where it > 0
type Call { return_to: ReturnPoint, stack_pointer: u64 }

pub type Machine {
  program: Program,
  next: Int = 0,  // The instruction to run. While one is running, it's the one after.
  slots: List<Word>,
  blames: [Blame; register_count],
  memory: Memory,
  heap: Allocator,
  calls: List<Call> = [],
  input: Deque<u8>,
  pub readonly output: List<u8> = [],
  pub readonly steps: Int = 0,  // How many instructions have run.
  warnings: Deque<Warning> = Deque(),  // Those that the caller hasn't been given yet.
  internal readonly told: ProofOnly<List<Use>> = proof_only([]),  // What the others were about.
  is_halted: Bool = false,
  fault: Fault? = none,
}

// Every register and every byte of memory starts out unset.
pub fn Machine.new(take program: Program, options: Options = Options {}) -> Machine {
  claim result.is_fresh(program, options)

  stack_top = page_size + options.stack_size.round_up(page_size)
  size = stack_top + options.heap_size.round_up(page_size)
  var slots = List.filled(register_count, Word { bits: options.garbage, unset: word.all_bits })
  slots.push(Word { bits: u64(stack_top) })
  slots.append(program.constants.map(bits => Word { bits }))

  var blames = [Blame.one(:unreserved); register_count]
  for number, edit blame in blames { blame = :one(:register(u8(number))) }

  Machine {
    program,
    slots,
    blames,
    memory: Memory.new(size / page_size, options.garbage),
    heap: Allocator.new(stack_top, size),
    input: Deque.of(options.input),
  }
}

// Runs until the program halts, or for `max_steps` more instructions, and calls `warn` each time
// that an unset bit is used. The program then goes on with whatever the bit really holds.
//
// One instruction can go over any amount of memory. To keep a call short, give `max_bytes` too. It
// then pauses once its instructions have copied, filled, written or reserved more than that.
//
// If `warn` fails, so does this, and another call carries on from there. After a Fault, every call
// fails with it again.
pub fn Machine.run<E>(
  edit self,
  warn: fn(Warning) fails E,
  max_steps: Size = 1 << 56,
  max_bytes: Size? = none,
) -> Status fails E | Fault {
  // The program has done what meaning.stet says, and its warnings have been given or are waiting.
  claim @follows(old self) and @steps <= old @steps + max_steps
  claim if succeeds { @warnings.is_empty() and @fault is none }
  claim if succeeds {
    if result is :halted {
      @is_halted
    } else {
      not @is_halted
        and (@steps == old @steps + max_steps or max_bytes is not none and @steps > old @steps)
    }
  }

  var limit = @steps + max_steps, bytes_left = max_bytes
  proof no_steps(@program, @state())
  loop {
    invariant @follows(old self) and @steps <= limit <= old @steps + max_steps
    invariant limit == old @steps + max_steps or max_bytes is not none and limit > old @steps
    invariant (bytes_left is none) == (max_bytes is none)

    spec arrived = self
    while @warnings.pop_front() is some(warning) {
      invariant @reported() == arrived.reported()

      @told = proof_only(@told + [warning.use])
      warn(warning)
    }

    if @fault is some(fault) { fail fault }
    if @is_halted { return :halted }
    spec before = self
    @sprint(limit)
    proof runs_add_up(old self, before, self, [])
    if @steps == limit { return :paused }
    if edit bytes_left is some(left) {
      size = @next_range_size()
      if size > u64(left) { limit = @steps + 1 } else { left -= Int(size) }
    }

    spec stopped = self
    @step()
    proof runs_add_up(old self, stopped, self, stopped.state().next_uses(@program))
  }
}

// How many bytes the next instruction copies, fills, writes or reserves. The inner loop runs none
// of those that do.
inline fn Machine.next_range_size(self) -> u64 {
  Instruction { code, a, b, c } = @program.instructions[@next]
  match code {
    :enter => @slots[a].bits
    :allocate | :write => @slots[b].bits
    :copy_bytes | :fill => @slots[c].bits
    else => 0
  }
}

// Returns the output so far, and forgets it.
pub fn Machine.take_output(edit self) -> List<u8> { replace(edit @output, []) }

// The line of the instruction that's next, or none if there's none left to run.
pub fn Machine.next_line(self) -> Int? {
  if @is_halted or @fault is not none { none } else { @program.lines.get(@next)?.number() }
}

pub fn Machine.register(self, number: Register) -> Word { @slots[number] }

// Returns a byte of memory with its shadow, or none if the address is outside memory.
pub fn Machine.byte_at(self, address: Int) -> Word? {
  if 0 <= address < @memory.size { @memory.load_word(address, 1) } else { none }
}

// How many pages are partly set, and so have a shadow page of their own.
pub fn Machine.mixed_page_count(self) -> Int { @memory.mixed_page_count() }

fn Machine.step(edit self) {
  proved require not @is_halted and @fault is none
  spec uses = (old self).state().next_uses(old @program)
  claim reaches(@program, (old self).state(), @state(), 1, uses) by {
    no_steps(@program, (old self).state())
    prove (old self).state().steps_to(@program, @state())
    one_more_step(@program, (old self).state(), (old self).state(), @state(), 0, [])
  }

  claim @steps == old @steps + 1
  claim if @fault is some(fault) { @is_at(fault.site) }
  claim @reported() == (old self).reported() + uses

  current = @program.instructions[@next]
  @next += 1
  @steps += 1
  @execute(current) catch problem { @fault = Fault { problem, site: @site() } }
}

// An instruction that fails has given its warnings, and changed nothing else.
fn Machine.execute(edit self, current: Instruction) fails Problem {
  claim @has_run(old self, current, fails)

  Instruction { code, a, b, c } = current
  match code {
    :move => @put(a, @get(b))
    :move_if => @move_if(current)
    :bit_and => @calculate(:bit_and, current)
    :bit_or => @calculate(:bit_or, current)
    :bit_xor => @calculate(:bit_xor, current)
    :add => @calculate(:add, current)
    :subtract => @calculate(:subtract, current)
    :multiply => @calculate(:multiply, current)
    :divide => @calculate(:divide, current)
    :remainder => @calculate(:remainder, current)
    :shift_left => @calculate(:shift_left, current)
    :shift_right => @calculate(:shift_right, current)
    :shift_signed => @calculate(:shift_signed, current)
    :equal => @calculate(:equal, current)
    :less => @calculate(:less, current)
    :below => @calculate(:below, current)
    :if_equal => if @compare(:equal, a, b) { @next = c }
    :if_not_equal => if not @compare(:equal, a, b) { @next = c }
    :if_less => if @compare(:less, a, b) { @next = c }
    :if_not_less => if not @compare(:less, a, b) { @next = c }
    :if_below => if @compare(:below, a, b) { @next = c }
    :if_not_below => if not @compare(:below, a, b) { @next = c }
    :jump => @next = @target(a)
    :call => {
      target = @target(a)
      push_call(edit @calls, edit @slots[stack_pointer].bits, @next)
      @next = target
    }
    :return_back => @next = pop_call(edit @calls, edit @slots[stack_pointer].bits)
    :halt => @is_halted = true
    :load1 => @load(current, 1)
    :load2 => @load(current, 2)
    :load4 => @load(current, 4)
    :load8 => @load(current, 8)
    :store1 => @store(current, 1)
    :store2 => @store(current, 2)
    :store4 => @store(current, 4)
    :store8 => @store(current, 8)
    :copy_bytes => {
      size = @range_size([a, b], c)
      if size > 0 {
        @memory.copy_bytes(@range_start(a, size), @range_start(b, size), Int(size))
      }
    }
    :fill => {
      size = @range_size([a], c)
      if size > 0 { @memory.fill(@range_start(a, size), Int(size), @get(b)) }
    }
    :enter => @enter(@use(:address, @get(a)))
    :allocate => {
      address = @allocate(@use(:address, @get(b)))
      @put(a, Value.known(u64(address)))
    }
    :free => @free(@use(:address, @get(a)))
    :input =>
      @put(a, Value.known(if @input.pop_front() is some(byte) { byte } else { word.all_bits }))
    :output => @output.push(u8(@use(:output, @get(a).masked(0xff))))
    :print => @output.extend("{Int.wrap(@use(:output, @get(a)))}\n")
    :write => {
      size = @range_size([a], b)
      if size > 0 { @write(@range_start(a, size), Int(size)) }
    }
  }
}

fn Machine.get(self, slot: u32) -> Value {
  claim result.word == @state().get(slot)

  held = @slots[slot]
  if held.unset == 0 { Value.known(held.bits) } else { Value { word: held, blame: @blames[slot] } }
}

fn Machine.put(edit self, register: u32, take result: Value) {
  @slots[register] = result.word
  if result.word.unset != 0 { @blames[register] = take result.blame }
}

inline fn Machine.calculate(edit self, operation: Operation, current: Instruction) {
  proved require current.action() == :calculate(operation)
  claim @has_run(old self, current, false)

  @put(current.a, tracking.apply(operation, @get(current.b), @get(current.c)))
}

fn Machine.move_if(edit self, current: Instruction) {
  proved require current.action() == :move_if
  claim @has_run(old self, current, false)

  // The rule for a choice takes its operands to be unrelated. But the condition's own register is
  // only kept if it's zero, and only copied if it isn't, which a lone bit can do in just one way.
  Instruction { a, b, c, .. } = current
  condition = @get(b)
  highest = condition.word.highest()
  kept = if a == b { Value.known(0) } else { @get(a) }
  offered = if c == b and highest.is_power_of_two() { Value.known(highest) } else { @get(c) }
  proof choosing_gives_the_outcome(@state().choice(current), kept.word, offered.word)

  offer: Offer = if c == b {
    :the_condition
  } else if c == a {
    :the_kept_value
  } else {
    :another_value
  }

  @put(a, tracking.choose(condition, kept, offered, offer))
}

// Gives up a value's shadow to make a decision with it, and warns if any of it is unset.
fn Machine.use(edit self, use: Use, used: Value) -> u64 {
  claim result == used.word.bits and @has_warned(old self, use_of(use, used.word.unset))

  if used.word.unset != 0 { @warn(use, Culprits.of(used)) }
  used.word.bits
}

fn Machine.warn(edit self, use: Use, culprits: Culprits) {
  claim @has_warned(old self, [use])

  @warnings.push_back(culprits.warning(@program, use, @steps, @site()))
}

fn Machine.site(self) -> Site {
  claim @is_at(result)

  messages.site_of(@program, @next - 1, @running_calls())
}

inline fn Machine.running_calls(self) -> Chain {
  claim @is_under(result)

  var running = Chain { has_more: @calls.size > max_calls }
  for n in 0..min(@calls.size, max_calls) {
    running.returns[n] = @calls[@calls.size - 1 - n].return_to
  }

  running
}

fn Machine.compare(edit self, operation: Operation, a: u32, b: u32) -> Bool {
  @use(:branch, tracking.apply(operation, @get(a), @get(b))) == 1
}

fn Machine.target(edit self, slot: u32) -> Int fails Problem {
  target = @use(:branch, @get(slot))
  if target >= u64(@program.instructions.size) { fail :bad_jump(target) }
  Int(target)
}

// How much of the stack is free. It ends where the page of globals does.
inline fn stack_room(sp: u64) -> u64 { sp - page_size }

inline fn push_call(edit calls: List<Call>, edit sp: u64, return_to: Int) fails Problem {
  if stack_room(sp) < call_size { fail :stack_overflow }
  calls.push(Call { return_to: u32(return_to), stack_pointer: sp })
  sp -= call_size
}

// Returns the instruction to go back to.
inline fn pop_call(edit calls: List<Call>, edit sp: u64) -> Int fails Problem {
  call = calls.pop() else fail :return_without_call
  sp = call.stack_pointer
  call.return_to
}

fn Machine.enter(edit self, size: u64) fails Problem {
  if size > stack_room(@slots[stack_pointer].bits) { fail :stack_overflow }
  padded = size.round_up(8)
  @slots[stack_pointer].bits -= padded
  address = Int(@slots[stack_pointer].bits)
  @memory.mark_unset(address, Int(padded), :frame(@reservation(address, size)))
}

fn Machine.allocate(edit self, size: u64) -> Size fails Problem {
  if size > u64(@memory.size) { fail :out_of_memory(size) }
  address = @heap.allocate(Int(size)) else fail :out_of_memory(size)
  @memory.mark_unset(address, allocator.padded(Int(size)), :block(@reservation(address, size)))
  address
}

fn Machine.free(edit self, address: u64) fails Problem {
  if address >= u64(@memory.size) or not @heap.free(Int(address)) { fail :bad_free(address) }
}

fn Machine.reservation(self, address: Size, size: u64) -> Reservation {
  claim result.instruction == @next - 1 and @is_under(result.chain)

  Reservation {
    instruction: u32(@next - 1),
    chain: @running_calls(),
    address: u32(address),
    size: u32(size),
  }
}

fn Machine.load(edit self, current: Instruction, width: Width) fails Problem {
  proved require current.action() == :load(width)
  claim @has_run(old self, current, fails)

  address = @address(current.b, current.c, width)
  @put(current.a, @memory.load(address, width))
}

fn Machine.store(edit self, current: Instruction, width: Width) fails Problem {
  proved require current.action() == :store(width)
  claim @has_run(old self, current, fails)

  address = @address(current.a, current.b, width)
  @memory.store(address, width, @get(current.c))
}

fn Machine.address(edit self, base: u32, offset: u32, width: Width) -> Size fails Problem {
  spec x = (old self).state().get(base)
  spec y = (old self).state().get(offset)
  claim @has_warned(old self, use_of(:address, (old self).state().unset_in_address(base, offset)))
  claim succeeds == @state().holds(x.bits +% y.bits, width)
  claim if succeeds { result == x.bits +% y.bits }

  // The rule for a sum takes its operands to be unrelated.
  sum = if base == offset {
    tracking.shifted(@get(base), :shift_left, 1)
  } else {
    tracking.apply(:add, @get(base), @get(offset))
  }

  proof sums_keep_doubt(x, y)
  prove (sum.word.unset == 0) == (@state().unset_in_address(base, offset) == 0)
  address = @use(:address, sum)
  @inside_memory(address, u64(width))
}

fn Machine.inside_memory(self, address: u64, size: u64) -> Size fails Problem {
  end = u64(@memory.size)
  if size > end or address > end - size { fail :outside_memory(address) }
  Int(address)
}

// Returns the size of an instruction's ranges, with one warning for all that's unset about where
// they lie. If they're known to be empty, it doesn't matter where they start.
fn Machine.range_size(edit self, starts: [u32], size: u32) -> u64 {
  spec state = (old self).state()
  spec has_unset_start = starts.any(slot => state.get(slot).unset != 0)
  claim result == state.get(size).bits
  claim @has_warned(old self, use_of_range(u64(has_unset_start), state.get(size)))

  if @slots[size] == Word { bits: 0 } { return 0 }

  if @slots[size].unset != 0 or starts.any(slot => @slots[slot].unset != 0) {
    @warn(:address, :gathered(@gather(starts + [size])))
  }

  @slots[size].bits
}

fn Machine.gather(self, slots: [u32]) -> Gathering {
  var gathering = Gathering.new()
  for slot in slots { gathering.add(@get(slot)) }
  gathering
}

fn Machine.range_start(self, slot: u32, size: u64) -> Size fails Problem {
  @inside_memory(@slots[slot].bits, size)
}

fn Machine.write(edit self, address: Size, size: Size) {
  claim @has_warned(old self, if @memory.has_unset(address, size) { [:output] } else { [] })
  claim @output == old @output + @memory.contents_of(address, size)

  var gathering = Gathering.new(), has_unset = false, done = 0
  while done < size {
    invariant has_unset == @memory.has_unset(address, done)

    (at, width) = (address + done, min(8, size - done))
    written = @memory.load_word(at, width)
    @output.extend(written.bits.le_bytes()[..width])
    if written.unset != 0 {
      has_unset = true
      gathering.add(@memory.load(at, width), offset: done)
    }

    proof memory.reading_more(@memory, address, done, width, written)
    done += width
  }

  if has_unset { @warn(:output, :gathered(gathering)) }
}
