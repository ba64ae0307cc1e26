// What the machine tells its user: warnings about unset bits, and faults that stop a program.
import ./chain { Chain, max_calls }
import ./lines { Place }
import ./offsets { Offsets }
import ./program { Program }
import ./value { Origin, Reservation }

// An instruction, with the innermost calls that it ran under: up to 8, and the innermost first.
pub data Site { place: Place, called_from: List<Frozen<Place>>, has_more_calls: Bool }

// The memory that one execution of `enter` or `alloc` reserved.
pub data Region { site: Site, address: Int, size: Int }

// Where an unset bit came from. Memory that was never in a frame or a block is `unreserved`.
pub type Source = register(Int) | unreserved | frame(Region) | block(Region)

// What the bit was about to affect. A size counts as an address, since it says where a range ends.
pub type Use = branch | address | output

// There's at least one source, and none is listed twice.
pub data Warning {
  use: Use,
  step: Int,  // Which of the instructions that have run gave it, counted from 1.
  site: Site,
  sources: List<Source>,
  // For the output of a `write`, the bytes that hold an unset bit from each source, in the same
  // order. They're counted from the write's start. Any other warning has none.
  bytes: List<Offsets> = [],
  // A bit that several sources reach has just one of them in `sources`. Then this has `sources`
  // again, followed by the others that may reach the bits. If there are no others, it may be empty.
  suspects: List<Source> = [],
  suspect_bytes: List<Offsets> = [],  // As `bytes`, with every byte that each suspect may reach.
}

pub type Problem =
  | outside_memory(u64)  // The address where the access began.
  | bad_jump(u64)
  | return_without_call
  | stack_overflow
  | out_of_memory(u64)  // The size that was asked for.
  | bad_free(u64)

pub data Fault { problem: Problem, site: Site }

Site is Shown {
  fn text(self) -> Text {
    var text = "line {@place.line} (`{@place.text}`)"
    if @place.routine is some(routine) { text.add(" in {routine}") }
    for at, call in @called_from {
      text.add(if at == 0 { ", called from line {call.line}" } else { ", from line {call.line}" })
    }

    if @has_more_calls { text.add(", ...") }
    text
  }
}

Source is Shown {
  fn text(self) -> Text {
    match self {
      :register(number) => "r{number}, as it was when the machine started"
      :unreserved => "memory that was never in a stack frame or a block"
      :frame(region) => region.describe("stack frame")
      :block(region) => region.describe("block")
    }
  }
}

fn Region.describe(self, noun: Str) -> Text {
  "the {@size}-byte {noun} at 0x{@address.hex(1)}, made at {@site}"
}

Warning is Shown {
  fn text(self) -> Text {
    subject = match @use {
      :branch => "a branch"
      :address => "an address"
      :output => "output"
    }

    var text = "{subject} depends on unset bits at {@site}"
    for at, source in @sources {
      text.add("\n  from {source}")
      if @bytes.get(at) is some(bytes) { text.add("\n    in bytes {bytes}") }
    }

    text
  }
}

Fault is Shown {
  fn text(self) -> Text {
    problem = match @problem {
      :outside_memory(address) => "the access at 0x{address.hex(1)} goes outside memory"
      :bad_jump(target) => "there's no instruction number {target}"
      :return_without_call => "there's no call to return from"
      :stack_overflow => "the stack is full"
      :out_of_memory(size) => "the heap has no room for {size} bytes"
      :bad_free(address) => "no block starts at 0x{address.hex(1)}"
    }

    "{problem}, at {@site}"
  }
}

pub fn site_of(program: Program, instruction: Int, calls: Chain) -> Site {
  claim program.place_of(instruction) == result.place
  claim result.has_more_calls == calls.has_more

  // It has each of the chain's calls, up to the first zero.
  claim result.called_from.size <= max_calls
    and calls.returns.get(result.called_from.size) is none | some(0)
  claim every n, place in result.called_from {
    program.place_of(calls.returns[n] - 1) == place.value
  }

  var called_from = List<Frozen<Place>>()
  for return_to in calls.returns {
    if return_to == 0 { break }
    called_from.push(program.lines[return_to - 1].shared_place())
  }

  Site { place: program.lines[instruction].place(), called_from, has_more_calls: calls.has_more }
}

pub fn source_of(program: Program, origin: Origin) -> Source {
  match origin {
    :register(number) => :register(number)
    :unreserved => :unreserved
    :frame(made) => :frame(region_of(program, made))
    :block(made) => :block(region_of(program, made))
  }
}

fn region_of(program: Program, made: Reservation) -> Region {
  Region {
    site: site_of(program, made.instruction, made.chain),
    address: made.address,
    size: made.size,
  }
}
