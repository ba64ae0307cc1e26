// Runs random programs that only move whole bytes around, beside a model that keeps a label on each
// unset byte. A warning has to name exactly the labels of the bytes that were used.
import bittracker { Machine, Offsets, Options, Region, Run, Site, Source, Warning }
import random { Rng }
import ./helpers { pick, start }

const page = 4096
const stack_top = 4 * page
const memory_size = 10 * page

// Where something happened: its line, and those of the innermost calls that were running.
data Lines { line: Int, calls: [Int?; 8], has_more: Bool }

fn Lines.new(line: Int, calls: [Int], has_more: Bool) -> Lines {
  var lines = Lines { line, calls: [none; 8], has_more }
  for at, call in calls { lines.calls[at] = call }
  lines
}

type Label = register(Int) | unreserved | frame(Lines, Int, Int) | block(Lines, Int, Int)

fn lines_of(site: Site) -> Lines {
  Lines.new(site.place.line, site.called_from.map(call => call.line), site.has_more_calls)
}

fn label_of(source: Source) -> Label {
  match source {
    :register(number) => :register(number)
    :unreserved => :unreserved
    :frame(Region { site, address, size }) => :frame(lines_of(site), address, size)
    :block(Region { site, address, size }) => :block(lines_of(site), address, size)
  }
}

// r0 to r2 hold data, r3 is a known 0, and r4 to r6 hold blocks.
type Step =
  | move(Int, Int)
  | move_if(Int, Int?, Int)  // On a register, or else on a known 1.
  | shift(Int, Int, Int)     // Left, by whole bytes.
  | load(Int, Int, Int)
  | store(Int, Int, Int)
  | copy_bytes(Int, Int, Int)
  | fill(Int, Int, Int)
  | enter(Int)
  | allocate(Int, Int)
  | free(Int)
  | call  // Of the next line.
  | print(Int)
  | write(Int, Int)

fn Step.written_at(self, line: Int) -> Text {
  match self {
    :move(to, from) => "mov r{to}, r{from}"
    :move_if(to, some(condition), from) => "cmov r{to}, r{condition}, r{from}"
    :move_if(to, none, from) => "cmov r{to}, 1, r{from}"
    :shift(to, from, bytes) => "shl r{to}, r{from}, {8 * bytes}"
    :load(to, address, width) => "load{width} r{to}, [{address}]"
    :store(address, from, width) => "store{width} [{address}], r{from}"
    :copy_bytes(to, from, size) => "copy {to}, {from}, {size}"
    :fill(to, from, size) => "fill {to}, r{from}, {size}"
    :enter(size) => "enter {size}"
    :allocate(to, size) => "alloc r{to}, {size}"
    :free(block) => "free r{block}"
    :call => "call {line}"
    :print(from) => "print r{from}"
    :write(from, size) => "write {from}, {size}"
  }
}

// The start of a range, which is often at or near the edge of a page.
fn random_start(edit rng: Rng, size: Int) -> Int {
  (page * rng.below(8) + pick(edit rng, [0, 0, 0, 0, 3, 8, -5, -16, 2000])).clamp(
    0,
    memory_size - size,
  )
}

fn random_steps(edit rng: Rng) -> List<Step> {
  var steps: List<Step> = [:shift(3, 3, 4), :shift(3, 3, 4)], stack_room = stack_top - page
  for block in 4..7 { steps.push(:allocate(block, page)) }
  while steps.size < 300 {
    (to, from, width) = (rng.below(3), rng.below(4), 1 << rng.below(4))
    size = pick(edit rng, [0, 1, 9, 24, page, page, 2 * page + 5])
    (at, other) = (random_start(edit rng, max(size, 8)), random_start(edit rng, size))
    match rng.below(18) {
      0 => steps.push(:move(to, from))
      1 => steps.push(:shift(to, from, rng.below(8)))
      2 | 3 => steps.push(:load(to, at, width))
      4 => steps.push(:store(at, from, width))
      5 | 6 => steps.push(:copy_bytes(at, other, size))
      7 => steps.push(:fill(at, from, size))
      8 | 9 => if size + 16 <= stack_room {
        steps.extend([Step.call, :enter(size)])
        stack_room -= size + 16
      }
      10 | 11 => steps.extend([Step.free(4 + to), :allocate(4 + to, min(size, page))])
      12 => steps.push(:print(from))
      13 => steps.push(:move_if(to, rng.below(4), from))
      14 => steps.push(:move_if(to, none, from))
      else => steps.push(:write(at, size))
    }
  }

  steps
}

type Model {
  registers: List<List<Label?>> = List.filled_by(4, n => List<Label?>.filled(8, :register(n))),
  memory: List<Label?> = List<Label?>.filled(memory_size, :unreserved),
  sp: Int = stack_top,
  calls: List<Int> = [],  // The innermost is first.
}

fn Model.lines_at(self, line: Int) -> Lines {
  Lines.new(line, @calls.first_items(8), has_more: @calls.size > 8)
}

fn set_bytes(count: Int) -> List<Label?> { List<Label?>.filled(count, none) }

// All data is really zero, so a `cmov` on a register keeps the old value, though other garbage in
// the condition might have brought in the new one.
fn Model.pass_over(edit self, to: Int, condition: Int, from: Int) {
  (deciding, offered) = (@registers[condition], @registers[from])
  top = deciding.filter_map(label => label).last() else return
  kept = if to == condition { set_bytes(8) } else { @registers[to] }
  @registers[to] = List.filled_by(8, n => kept[n] else offered[n].map(_ => deciding[n] else top))
}

// Returns the bytes that the step uses. It's told only where the machine put a new block.
fn Model.follow(edit self, step: Step, line: Int, machine: Machine) -> List<Label?> {
  here = @lines_at(line)
  match step {
    :move(to, from) | :move_if(to, none, from) => @registers[to] = @registers[from]
    :move_if(to, some(condition), from) => @pass_over(to, condition, from)
    :shift(to, from, bytes) => @registers[to] = set_bytes(bytes) + @registers[from][..8 - bytes]
    :load(to, at, width) => @registers[to] = @memory[at..at + width] + set_bytes(8 - width)
    :store(at, from, width) => @memory[at..at + width].copy_from(@registers[from][..width])
    :copy_bytes(to, from, size) => @memory.copy_items(from, to, size)
    :fill(to, from, size) => @memory[to..to + size].fill(@registers[from][0])
    :enter(size) => {
      @sp -= size.round_up(8)
      @memory[@sp..@sp + size.round_up(8)].fill(:frame(here, @sp, size))
    }
    :allocate(to, size) => {
      at = Int(machine.register(to).bits)
      @memory[at..at + max(8, size.round_up(8))].fill(:block(here, at, size))
    }
    :free(_) => {}
    :call => (@sp, @calls) = (@sp - 8, [line] + @calls)
    :print(from) => return @registers[from]
    :write(from, size) => return @memory[from..from + size]
  }

  []
}

// Where each label is among the bytes, from a whole list of its runs.
fn offsets_of(bytes: [Label?]) -> Map<Label, Offsets> {
  var runs = Map<Label, List<Run>>(), first = 0
  for end in 1..=bytes.size {
    if end < bytes.size and bytes[end] == bytes[first] { continue }
    if bytes[first] is some(label) {
      runs.get_or_insert(label, []).push(Run { first, last: end - 1 })
    }

    first = end
  }

  Map.of_pairs(
    runs.map(
      (label, all) => (
        label,
        Offsets {
          count: all.sum(run => run.last + 1 - run.first),
          runs: all.first_items(8),
          has_more_runs: all.size > 8,
        },
      )
    )
  )
}

test "a warning names the instruction, its calls, and exactly where the bytes it used came from" {
  var rng = random.new(each(0..60))
  steps = random_steps(edit rng)
  source = List.filled_by(steps.size, at => steps[at].written_at(at + 1)).join("\n")
  options = Options { stack_size: stack_top - page, heap_size: memory_size - stack_top }
  var machine = start(source, options), model = Model {}
  for at, step in steps {
    var warnings = List<Warning>()
    _ = machine.run(warning => warnings.push(warning), max_steps: 1)
    offsets = offsets_of(model.follow(step, at + 1, machine))
    labels = Set.of(offsets.keys())
    expect warnings.size == min(1, labels.size)
    for warning in warnings {
      expect lines_of(warning.site) == model.lines_at(at + 1)
      expect Set.of(warning.sources.map(label_of)) == labels and warning.sources.size == labels.size
      if step is :write(_, _) {
        expect warning.bytes == warning.sources.map(named => offsets[label_of(named)])
      }
    }
  }
}
