import random
import ./sample_values { unset_from }

test "fresh memory is unset garbage, and a store sets just its own bytes" {
  var memory = Memory.new(2, garbage: 0xeeee_eeee_eeee_eeee)
  memory.store_known(page_size - 1, 2, 0x1234)
  expect memory.load_word(page_size - 2, 4) == Word { bits: 0xee12_34ee, unset: 0xff00_00ff }
  expect memory.load_word(0, 1) == Word { bits: 0xee, unset: 0xff }
  expect memory.mixed_page_count() == 2
}

test "a page that turns wholly set and mixed again forgets its old origins" {
  var memory = Memory.new(2, garbage: 0)
  memory.store(8, 8, unset_from(:register(1), 0xff))
  for at in 0..2 * page_size by 8 { memory.store_known(at, 8, 0) }
  expect memory.mixed_page_count() == 0 and memory.blames.entry_count() == 0

  memory.mark_unset(page_size + 8, 8, :register(2))
  memory.mark_unset(16, 8, :register(3))
  memory.mark_unset(24, 8, :register(4))
  expect memory.load(page_size + 8, 8).shares().map(share => share.origin) == [:register(2)]
  expect memory.load(20, 8).shares().map(share => share.origin) == [:register(3), :register(4)]
  expect memory.load(8, 8).shares().is_empty()
}

test "whole pages that are copied or filled from one origin need no list of blames" {
  var memory = Memory.new(8, garbage: 0)
  memory.mark_unset(0, 3 * page_size, :register(1))
  memory.copy_bytes(4 * page_size, 5, 2 * page_size)
  memory.fill(6 * page_size, page_size, unset_from(:register(2), 0xff))
  expect [4, 5, 6].map(page => memory.blames.only_origin(page))
    == [:register(1), :register(1), :register(2)]
}

test "blocks that are never written take space by their number, and not by their size" {
  var memory = Memory.new(128, garbage: 0)
  for n in 0..100 { memory.mark_unset(5000 * n, 5000, :register(u8(n))) }
  expect memory.mixed_page_count() == 0 and memory.contents.size == 1
  expect memory.blames.entry_count() <= 100
}

test "a copy that reads two wholly unset pages keeps their origins apart" {
  var memory = Memory.new(3, garbage: 0)
  memory.mark_unset(0, page_size, :register(1))
  memory.mark_unset(page_size, page_size, :register(2))
  memory.copy_bytes(2 * page_size, page_size - 4, 8)
  expect memory.load(2 * page_size, 8).shares().map(share => (share.origin, share.bits))
    == [(:register(1), 0xffff_ffff), (:register(2), 0xffff_ffff << 32)]
}

// The plain version keeps every byte by itself, with an origin for each bit that's unset.
type Byte { bits: u8, origins: [Origin?; 8] }

fn bytes_of(from: Value, width: Int) -> List<Byte> {
  var bytes = List.filled_by(width, at => Byte {
    bits: u8.wrap(from.word.bits >> (8 * at)),
    origins: [none; 8],
  })

  for share in from.shares() {
    for bit in 0..8 * width {
      if ((share.bits >> bit) & 1) == 1 { bytes[bit / 8].origins[bit % 8] = share.origin }
    }
  }

  bytes
}

const page_count = 3
const memory_size = page_count * page_size

// Steps crowd around the edges of pages, so that they overlap.
fn near_edge(edit rng: random.Rng) -> Int {
  (page_size * rng.below(page_count + 1) + rng.below(33) - 16).clamp(0, memory_size)
}

fn random_value(edit rng: random.Rng) -> Value {
  var mixed = Value.known(rng.next())
  for _ in 0..rng.below(3) {
    unset = if rng.chance(0.3) { all_bits } else { rng.next() & rng.next() }
    mixed = tracking.apply(:bit_xor, mixed, unset_from(:register(u8(rng.below(3))), unset))
  }

  mixed
}

fn take_random_step(edit rng: random.Rng, edit memory: Memory, edit plain: List<Byte>) {
  (a, b) = (near_edge(edit rng), near_edge(edit rng))
  (from, to) = (min(a, b), max(a, b))
  match rng.below(9) {
    0 => {
      origin = Origin.register(u8(rng.below(3)))
      memory.mark_unset(from & ~7, (to & ~7) - (from & ~7), origin)
      for edit byte in plain[from & ~7..to & ~7] { byte.origins = [origin; 8] }
    }
    1 => for at in from..to {
      memory.store_known(at, 1, u64(at))
      plain[at] = Byte { bits: u8.wrap(at), origins: [none; 8] }
    }
    2 => {
      byte = random_value(edit rng)
      memory.fill(from, to - from, byte)
      plain[from..to].fill(bytes_of(byte, 1)[0])
    }
    3 | 4 => {
      target = min(near_edge(edit rng), memory_size - (to - from))
      memory.copy_bytes(target, from, to - from)
      plain.copy_items(from, target, to - from)
    }
    else => {
      width = 1 + rng.below(8)
      at = min(a, memory_size - width)
      stored = random_value(edit rng)
      memory.store(at, width, stored)
      plain[at..at + width].copy_from(bytes_of(stored, width))
    }
  }
}

fn is_mixed(page: [Byte]) -> Bool {
  page.any(byte => byte.origins.has(none)) and page.any(byte => byte.origins != [none; 8])
}

test "it agrees with a plain list of bytes, down to each bit's origin" {
  var rng = random.new(each(0..100))
  var memory = Memory.new(page_count, garbage: 0x5555_5555_5555_5555)
  var plain = List.filled(memory_size, Byte { bits: 0x55, origins: [:unreserved; 8] })
  for _ in 0..40 {
    take_random_step(edit rng, edit memory, edit plain)
    expect memory.mixed_page_count() == plain.chunks(page_size).filter(is_mixed).size
    for _ in 0..20 {
      width = 1 + rng.below(8)
      at = min(near_edge(edit rng), memory_size - width)
      expect bytes_of(memory.load(at, width), width) == plain[at..at + width]
      expect memory.load(at, width).word == memory.load_word(at, width)
    }
  }

  for at in 0..memory_size by 8 { expect bytes_of(memory.load(at, 8), 8) == plain[at..at + 8] }
}
