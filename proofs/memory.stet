// How memory's pages and words add up to the bytes that its claims speak of.
part of memory

// No two pages share their contents, unless neither has been written.
spec fn are_apart(pages: [u32], content_count: Int) -> Bool {
  content_count > untouched
    and (every place in pages { place < content_count })
    and every p, one in pages {
      every q, other in pages {
        if p != q and one != untouched { one != other }
      }
    }
}

spec fn Memory.held(self, page: Int, slot: Int) -> u64 {
  place = @pages.get(page) else return 0
  words = @contents.get(place) else return 0
  words.get(slot) else 0
}

spec fn Memory.word(self, index: Int) -> Word {
  (page, slot) = (index / words_per_page, index % words_per_page)
  Word { bits: @held(page, slot), unset: @shadow.at(page, slot) }
}

spec fn blend(kept: u64, mask: u64, put: u64) -> u64 { (kept & ~mask) | (put & mask) }

proof fn blending_zeros(kept: u64, mask: u64) {
  claim blend(kept, mask, 0) == kept & ~mask
  claim if (kept & mask) == 0 { blend(kept, mask, 0) == kept }
}

spec fn blended(kept: Word, mask: u64, put: Word) -> Word {
  Word { bits: blend(kept.bits, mask, put.bits), unset: blend(kept.unset, mask, put.unset) }
}

spec fn masked(from: Word, mask: u64) -> Word {
  Word { bits: from.bits & mask, unset: from.unset & mask }
}

// An `or` of two words is exact if each has known zeros wherever the other has anything.
proof fn parts_join(kept: Word, mask: u64, put: Word) {
  claim word.apply(:bit_or, masked(kept, ~mask), masked(put, mask)) == blended(kept, mask, put)
  claim if mask == all_bits { blended(kept, mask, put) == put }
  claim if (put.unset & mask) == 0 {
    blended(kept, mask, put) == blended(kept, mask, Word { bits: put.bits })
  }
}

proof fn parts_apart(a: Word, b: Word) {
  claim if (a.highest() & b.highest()) == 0 {
    word.apply(:bit_or, a, b) == Word { bits: a.bits | b.bits, unset: a.unset | b.unset }
  }
}

proof fn raising_clears_the_way(low: Word, width: Width) {
  require width <= 4, low.highest() <= mask_of(width)

  spec high = low.raised(8 * width)
  claim (low.highest() & high.highest()) == 0

  prove (high.highest() & mask_of(width)) == 0 by bits
}

proof fn halves_join(low: Word, high: Word, skip: Int, width: Width) {
  require 0 <= skip < 8, skip + width > 8

  claim word.apply(
    :bit_or,
    low.lowered(8 * skip),
    masked(high.raised(64 - 8 * skip), mask_of(width)),
  ) == joined(low, high, skip, width)
}

spec fn Memory.has_put(self, before: Memory, index: Int, mask: u64, put: Word) -> Bool {
  @size == before.size and every i in 0..@size / 8 {
    @word(i) == if i == index { blended(before.word(i), mask, put) } else { before.word(i) }
  }
}

pub spec fn Memory.loaded(self, address: Size, width: Width) -> Word {
  claim @gives(address, width, result) by {
    loads_bytes(@word(address / 8), @word(address / 8 + 1), address % 8, width)
  }

  joined(@word(address / 8), @word(address / 8 + 1), address % 8, width)
}

// The `width` bytes that start `skip` bytes into two words.
spec fn joined(low: Word, high: Word, skip: Int, width: Width) -> Word {
  require 0 <= skip < 8

  first = low.lowered(8 * skip)
  second = if skip + width > 8 { high.raised(64 - 8 * skip) } else { Word { bits: 0 } }
  Word {
    bits: (first.bits | second.bits) & mask_of(width),
    unset: (first.unset | second.unset) & mask_of(width),
  }
}

proof fn loads_bytes(low: Word, high: Word, skip: Int, width: Width) {
  require 0 <= skip < 8

  claim every n in 0..8 {
    joined(low, high, skip, width).byte(n)
      == if n >= width {
        Word { bits: 0 }
      } else if skip + n < 8 {
        low.byte(skip + n)
      } else {
        high.byte(skip + n - 8)
      }
  } by {
    cases skip
  }
}

proof fn stores_bytes(before: Memory, after: Memory, address: Size, width: Width, stored: Word) {
  require after.size == before.size, before.size % 8 == 0
  require every i in 0..after.size / 8 {
    after.word(i) == word_after_store(before.word(i), i - address / 8, address % 8, width, stored)
  }

  claim after.has_stored(before, address, width, stored)

  prove every at in 0..after.size {
    after.byte(at)
      == if address <= at < address + width { stored.byte(at - address) } else { before.byte(at) }
  } by {
    byte_after_store(before.word(at / 8), at / 8 - address / 8, address % 8, width, stored, at % 8)
  }
}

// `ahead` is how many words past the store's first one this is.
spec fn word_after_store(kept: Word, ahead: Int, skip: Int, width: Width, stored: Word) -> Word {
  require 0 <= skip < 8

  if ahead == 0 {
    blended(kept, mask_of(width) <<% (8 * skip), stored.raised(8 * skip))
  } else if ahead == 1 and skip + width > 8 {
    blended(kept, mask_of(width) >> (64 - 8 * skip), stored.lowered(64 - 8 * skip))
  } else {
    kept
  }
}

proof fn byte_after_store(kept: Word, ahead: Int, skip: Int, width: Width, stored: Word, n: Int) {
  require 0 <= skip < 8, 0 <= n < 8

  spec place = 8 * ahead + n - skip
  claim word_after_store(kept, ahead, skip, width, stored).byte(n)
    == if 0 <= place < width { stored.byte(place) } else { kept.byte(n) }

  if ahead == 0 {
    raised_bytes(stored, skip, width, n)
    blended_bytes(kept, mask_of(width) <<% (8 * skip), stored.raised(8 * skip), n)
  } else if ahead == 1 and skip + width > 8 {
    lowered_bytes(stored, skip, width, n)
    blended_bytes(kept, mask_of(width) >> (64 - 8 * skip), stored.lowered(64 - 8 * skip), n)
  }
}

spec fn byte_of(mask: u64, n: Int) -> u64 { Word { bits: mask }.byte(n).bits }

proof fn blended_bytes(kept: Word, mask: u64, put: Word, n: Int) {
  require 0 <= n < 8

  claim if byte_of(mask, n) == 0 { blended(kept, mask, put).byte(n) == kept.byte(n) } by { cases n }
  claim if byte_of(mask, n) == 0xff { blended(kept, mask, put).byte(n) == put.byte(n) } by {
    cases n
  }
}

proof fn raised_bytes(stored: Word, skip: Int, width: Width, n: Int) {
  require 0 <= skip < 8, 0 <= n < 8

  claim byte_of(mask_of(width) <<% (8 * skip), n)
    == if skip <= n < skip + width { 0xff } else { 0 } by bits
  claim if skip <= n { stored.raised(8 * skip).byte(n) == stored.byte(n - skip) }
}

proof fn lowered_bytes(stored: Word, skip: Int, width: Width, n: Int) {
  require 0 < skip < 8, 0 <= n < 8

  claim byte_of(mask_of(width) >> (64 - 8 * skip), n)
    == if 8 + n < skip + width { 0xff } else { 0 } by bits
  claim if n < skip {
    stored.lowered(64 - 8 * skip).byte(n) == stored.byte(8 + n - skip)
  }
}

spec fn unset_of(state: Uniform) -> u64 {
  if state is :set { 0 } else { all_bits }
}

spec fn Memory.has_marked_words(self, before: Memory, first: Int, count: Int, unset: u64) -> Bool {
  @size == before.size and every i in 0..@size / 8 {
    @word(i)
      == if first <= i < first + count {
        Word { bits: before.word(i).bits, unset }
      } else {
        before.word(i)
      }
  }
}

spec fn Memory.has_filled_words(
  self,
  before: Memory,
  first: Int,
  count: Int,
  pattern: Word,
) -> Bool {
  @size == before.size and every i in 0..@size / 8 {
    @word(i) == if first <= i < first + count { pattern } else { before.word(i) }
  }
}

proof fn fills_bytes(before: Memory, after: Memory, first: Int, count: Int, pattern: Word) {
  require after.has_filled_words(before, first, count, pattern)
  require every n in 0..8 { pattern.byte(n) == pattern.byte(0) }

  claim after.has_filled(before, 8 * first, 8 * count, pattern.byte(0))
}

// Whether copying in this direction reads each byte before it's overwritten.
spec fn is_safe_order(to: Int, from: Int, size: Int, is_backward: Bool) -> Bool {
  if is_backward { from < to } else { not (from < to < from + size) }
}

// One more piece of a copy, of which `done` bytes were copied before.
proof fn copies_add_up(
  start: Memory,
  before: Memory,
  after: Memory,
  to: Int,
  from: Int,
  size: Int,
  done: Int,
  piece: Int,
  is_backward: Bool,
) {
  require 0 <= from, from + size <= start.size, 0 <= done, 0 <= piece, done + piece <= size
  require is_safe_order(to, from, size, is_backward)
  require if is_backward {
    before.has_copied(start, to + size - done, from + size - done, done)
      and after.has_copied(before, to + size - done - piece, from + size - done - piece, piece)
  } else {
    before.has_copied(start, to, from, done)
      and after.has_copied(before, to + done, from + done, piece)
  }

  spec offset = if is_backward { size - done - piece } else { 0 }
  claim after.has_copied(start, to + offset, from + offset, done + piece)
}

spec fn Memory.has_copied_bits(self, before: Memory, to: Int, from: Int, size: Int) -> Bool {
  @size == before.size and every at in 0..@size {
    @byte(at).unset == before.byte(at).unset
      and @byte(at).bits
        == if to <= at < to + size {
          before.byte(from + at - to).bits
        } else {
          before.byte(at).bits
        }
  }
}

proof fn puts_bits(before: Memory, after: Memory, to: Int, from: Int, loaded: Word) {
  require before.gives(from, 8, loaded), to % 8 == 0, after.size == before.size
  require every i in 0..after.size / 8 {
    after.word(i)
      == if i == to / 8 {
        Word { bits: loaded.bits, unset: before.word(i).unset }
      } else {
        before.word(i)
      }
  }

  claim after.has_copied_bits(before, to, from, 8)
}

pub proof fn reading_more(memory: Memory, address: Int, done: Int, width: Width, loaded: Word) {
  require done >= 0, memory.gives(address + done, width, loaded)

  claim memory.has_unset(address, done + width)
    == (memory.has_unset(address, done) or loaded.unset != 0)
  claim memory.contents_of(address, done + width)
    == memory.contents_of(address, done) + loaded.bits.le_bytes()[..width]

  prove every n in 0..8 { loaded.bits.le_bytes()[n] == u8.wrap(loaded.byte(n).bits) }
  prove every at in address + done..address + done + width {
    memory.byte(at) == loaded.byte(at - address - done)
  }
}
