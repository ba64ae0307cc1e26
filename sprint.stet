// The machine's inner loop. It runs the common instructions while their operands are set, and
// leaves anything that needs an origin, a warning or a fault to `step`.
part of machine

// Runs until `steps` reaches the limit, or it comes to an instruction that it doesn't handle.
fn Machine.sprint(edit self, limit: Int) {
  proved require not @is_halted and @fault is none and @steps <= limit

  // It runs each instruction just as `step` would, and none that should warn.
  claim reaches(@program, (old self).state(), @state(), @steps - old @steps, [])
  claim old @steps <= @steps <= limit

  spec start = @state()
  proof no_steps(@program, start)
  instructions = @program.instructions[..]
  edit slots = @slots[..]
  var next = @next, steps = @steps
  while steps < limit {
    spec before = State { ..start, next, slots, calls: @calls, memory: @memory }

    invariant old @steps <= steps <= limit
    invariant reaches(@program, start, before, steps - old @steps, [])

    current = instructions[next]
    var after = next + 1
    match current.code {
      :move => {
        if slots[current.b].unset != 0 { break }
        slots[current.a] = slots[current.b]
      }
      :move_if => if not move_if_set(current, edit slots) { break }
      :bit_and => if not calculate_set(:bit_and, current, edit slots) { break }
      :bit_or => if not calculate_set(:bit_or, current, edit slots) { break }
      :bit_xor => if not calculate_set(:bit_xor, current, edit slots) { break }
      :add => if not calculate_set(:add, current, edit slots) { break }
      :subtract => if not calculate_set(:subtract, current, edit slots) { break }
      :multiply => if not calculate_set(:multiply, current, edit slots) { break }
      :divide => if not calculate_set(:divide, current, edit slots) { break }
      :remainder => if not calculate_set(:remainder, current, edit slots) { break }
      :shift_left => if not calculate_set(:shift_left, current, edit slots) { break }
      :shift_right => if not calculate_set(:shift_right, current, edit slots) { break }
      :shift_signed => if not calculate_set(:shift_signed, current, edit slots) { break }
      :equal => if not calculate_set(:equal, current, edit slots) { break }
      :less => if not calculate_set(:less, current, edit slots) { break }
      :below => if not calculate_set(:below, current, edit slots) { break }
      :if_equal => if (compare_set(:equal, current, slots) else break) { after = current.c }
      :if_not_equal => if not (compare_set(:equal, current, slots) else break) { after = current.c }
      :if_less => if (compare_set(:less, current, slots) else break) { after = current.c }
      :if_not_less => if not (compare_set(:less, current, slots) else break) { after = current.c }
      :if_below => if (compare_set(:below, current, slots) else break) { after = current.c }
      :if_not_below => if not (compare_set(:below, current, slots) else break) { after = current.c }
      :load1 => if not load_set(1, current, edit slots, @memory) { break }
      :load2 => if not load_set(2, current, edit slots, @memory) { break }
      :load4 => if not load_set(4, current, edit slots, @memory) { break }
      :load8 => if not load_set(8, current, edit slots, @memory) { break }
      :store1 => if not store_set(1, current, slots, edit @memory) { break }
      :store2 => if not store_set(2, current, slots, edit @memory) { break }
      :store4 => if not store_set(4, current, slots, edit @memory) { break }
      :store8 => if not store_set(8, current, slots, edit @memory) { break }
      :jump => after = target_set(slots[current.a], instructions.size) else break
      :call => {
        after = target_set(slots[current.a], instructions.size) else break
        push_call(edit @calls, edit slots[stack_pointer].bits, next + 1) catch _ { break }
      }
      :return_back => after = pop_call(edit @calls, edit slots[stack_pointer].bits) catch _ {
        break
      }
      :halt | :copy_bytes | :fill | :enter | :allocate | :free | :input | :output | :print
        | :write => break
    }

    spec now = State { ..start, next: after, slots, calls: @calls, memory: @memory }
    prove before.uses(current).is_empty()
    prove not before.faults(current, instructions.size)
    prove State { ..before, next: next + 1 }.leads_to(current, now)
    prove before.steps_to(@program, now)
    proof one_more_step(@program, start, before, now, steps - old @steps, [])
    next = after
    steps += 1
  }

  @next = next
  @steps = steps
}

// Each of these gives false or none, and changes nothing, if the instruction needs `step`.

inline fn move_if_set(current: Instruction, edit slots: [Word]) -> Bool {
  condition = slots[current.b]
  chosen = slots[if condition.bits == 0 { current.a } else { current.c }]
  if (condition.unset | chosen.unset) != 0 { return false }
  slots[current.a] = chosen
  true
}

inline fn calculate_set(operation: Operation, current: Instruction, edit slots: [Word]) -> Bool {
  (x, y) = (slots[current.b], slots[current.c])
  if (x.unset | y.unset) != 0 { return false }
  proof word.set_operands_stay_set(operation, x, y)
  slots[current.a] = Word { bits: word.compute(operation, x.bits, y.bits) }
  true
}

inline fn compare_set(operation: Operation, current: Instruction, slots: [Word]) -> Bool? {
  (x, y) = (slots[current.a], slots[current.b])
  proof word.set_operands_stay_set(operation, x, y)
  if (x.unset | y.unset) != 0 { none } else { word.compute(operation, x.bits, y.bits) == 1 }
}

inline fn target_set(target: Word, count: Size) -> Int? {
  if target.unset != 0 or target.bits >= u64(count) { none } else { Int(target.bits) }
}

inline fn address_set(base: Word, offset: Word, width: Width, within: Memory) -> Size? {
  address = base.bits +% offset.bits
  if (base.unset | offset.unset) != 0 or address > u64(within.size - width) {
    none
  } else {
    Int(address)
  }
}

inline fn load_set(width: Width, current: Instruction, edit slots: [Word], from: Memory) -> Bool {
  address = address_set(slots[current.b], slots[current.c], width, from) else return false
  loaded = from.load_word(address, width)
  if loaded.unset != 0 { return false }
  slots[current.a] = loaded
  true
}

inline fn store_set(width: Width, current: Instruction, slots: [Word], edit to: Memory) -> Bool {
  address = address_set(slots[current.a], slots[current.b], width, to) else return false
  if slots[current.c].unset != 0 { return false }
  to.store_known(address, width, slots[current.c].bits)
  true
}
