// Little-endian memory, with a shadow bit and an origin for each of its bits.
//
// It's kept as aligned 64-bit words. Callers check that an access is inside it.
part proofs/memory

import ./blames { Blames }
import ./shadow { Shadow, words_per_page }
import ./value { Origin, Value }
import ./word { Word, all_bits }

pub const page_size = 8 * words_per_page

// The size of a load or a store, in bytes.
pub type Width = Int where 1 <= it <= 8

// Pages that were never written share this one, which is full of garbage.
const untouched: u32 = 0

pub type Memory {
  pub readonly size: Size,
  pages: List<u32>,  // Each page's place in `contents`.
  contents: List<[u64; words_per_page]>,
  shadow: Shadow,
  blames: Blames,
}
  claim @size == @pages.size * page_size and @shadow.page_count() == @pages.size
  claim @shadow.is_valid()
  claim are_apart(@pages, @contents.size)

// The byte at an address, with its shadow.
pub spec fn Memory.byte(self, address: Int) -> Word { @word(address / 8).byte(address % 8) }

// Whether this is `before`, but with the low `width` bytes of `stored` at the address.
pub spec fn Memory.has_stored(
  self,
  before: Memory,
  address: Int,
  width: Int,
  stored: Word,
) -> Bool {
  @size == before.size and every at in 0..@size {
    @byte(at)
      == if address <= at < address + width { stored.byte(at - address) } else { before.byte(at) }
  }
}

// Whether `loaded` is the `width` bytes at the address, with known zeros above them.
pub spec fn Memory.gives(self, address: Int, width: Int, loaded: Word) -> Bool {
  every n in 0..8 {
    loaded.byte(n) == if n < width { @byte(address + n) } else { Word { bits: 0 } }
  }
}

// Every word starts out unset, and holds `garbage`.
pub fn Memory.new(page_count: Size, garbage: u64) -> Memory {
  claim result.size == page_count * page_size
  claim every at in 0..result.size { result.byte(at).unset == 0xff }

  Memory {
    size: page_count * page_size,
    pages: List.filled(page_count, untouched),
    contents: [[garbage; words_per_page]],
    shadow: Shadow.new(page_count),
    blames: Blames.new(page_count),
  }
}

pub fn Memory.mixed_page_count(self) -> Int { @shadow.mixed_page_count() }

// The bits above the width are known zeros.
pub inline fn Memory.load_word(self, address: Size, width: Width) -> Word {
  claim result == @loaded(address, width)

  (index, shift) = locate(address)
  low = @word_at(index)
  var bits = low.bits >> shift, unset = low.unset >> shift
  if shift + 8 * width > 64 {
    high = @word_at(index + 1)
    bits |= high.bits <<% (64 - shift)
    unset |= high.unset <<% (64 - shift)
  }

  Word { bits: bits & mask_of(width), unset: unset & mask_of(width) }
}

// The same with its blame, which is slower to find.
pub fn Memory.load(self, address: Size, width: Width) -> Value {
  claim result.word == @loaded(address, width)

  (index, shift) = locate(address)
  low = @value_at(index).shifted(:shift_right, shift)
  if shift + 8 * width <= 64 { return low.masked(mask_of(width)) }

  high = @value_at(index + 1).shifted(:shift_left, 64 - shift)
  proof halves_join(@word(index), @word(index + 1), address % 8, width)
  value.apply(:bit_or, low, high.masked(mask_of(width)))
}

// Stores bits that are all set.
pub inline fn Memory.store_known(edit self, address: Size, width: Width, bits: u64) {
  claim @has_stored(old self, address, width, Word { bits }) by {
    stores_bytes(old self, self, address, width, Word { bits })
  }

  (index, shift) = locate(address)
  @put_known(index, mask_of(width) <<% shift, bits <<% shift)
  if shift + 8 * width > 64 {
    @put_known(index + 1, mask_of(width) >> (64 - shift), bits >> (64 - shift))
  }
}

pub fn Memory.store(edit self, address: Size, width: Width, stored: Value) {
  claim @has_stored(old self, address, width, stored.word) by {
    stores_bytes(old self, self, address, width, stored.word)
  }

  (index, shift) = locate(address)
  @put(index, mask_of(width) <<% shift, stored.shifted(:shift_left, shift))
  if shift + 8 * width > 64 {
    @put(index + 1, mask_of(width) >> (64 - shift), stored.shifted(:shift_right, 64 - shift))
  }
}

// Makes whole words unset. They keep what they held, as real memory does.
pub fn Memory.mark_unset(edit self, address: Size, size: Size, origin: Origin) {
  require address % 8 == 0, size % 8 == 0

  for_each_page(address / 8, size / 8, (page, from, to) => @mark(page, from, to, :unset(origin)))
}

// Stores the low byte of `byte` at every address in a range.
pub fn Memory.fill(edit self, address: Size, size: Size, byte: Value) {
  pattern = value.apply(:multiply, byte.masked(0xff), Value.known(0x0101_0101_0101_0101))
  head = min(size, -address & 7)
  tail = (size - head) % 8
  if head > 0 { @store(address, head, pattern) }
  if tail > 0 { @store(address + size - tail, tail, pattern) }

  for_each_page((address + head) / 8, (size - head) / 8, (page, from, to) => {
    if uniformity(pattern) is some(uniform) {
      if @pages[page] == untouched { @touch(page) }
      @contents[@pages[page]][from..to].fill(pattern.word.bits)
      @mark(page, from, to, uniform)
    } else {
      for slot in from..to { @put(page * words_per_page + slot, all_bits, pattern) }
    }
  })
}

// Copies bytes with their shadows and origins. The two ranges may overlap.
pub fn Memory.copy_bytes(edit self, to: Size, from: Size, size: Size) {
  is_backward = from < to < from + size
  var left = size
  while left > 0 {
    decreases left

    // A piece is either part of one word of the destination, or whole words of one of its pages.
    room = if is_backward {
      (to + left - 1) % page_size + 1
    } else {
      page_size - (to + size - left) % page_size
    }

    piece = min(
      left,
      if room % 8 != 0 { room % 8 } else if left < 8 { left } else { min(room, left & ~7) },
    )
    offset = if is_backward { left - piece } else { size - left }
    if piece < 8 {
      @copy_one(to + offset, from + offset, piece)
    } else {
      @copy_words(to + offset, from + offset, piece / 8, is_backward)
    }

    left -= piece
  }
}

fn Memory.copy_words(edit self, to: Size, from: Size, count: Size, is_backward: Bool) {
  (page, first) = split(to / 8)
  uniform = @page_uniformity(from / page_size)
  is_uniform =
    uniform is not none and uniform == @page_uniformity((from + 8 * count - 1) / page_size)
  for step in 0..count {
    n = if is_backward { count - 1 - step } else { step }
    if is_uniform {
      @put_bits(page, first + n, all_bits, @load_word(from + 8 * n, 8).bits)
    } else {
      @copy_one(to + 8 * n, from + 8 * n, 8)
    }
  }

  if is_uniform and uniform is some(state) { @mark(page, first, first + count, state) }
}

inline fn Memory.copy_one(edit self, to: Size, from: Size, width: Width) {
  copied = @load_word(from, width)
  if copied.unset == 0 {
    @store_known(to, width, copied.bits)
  } else {
    @store(to, width, @load(from, width))
  }
}

// Bits that are all set, or all unset with one origin. A run of them is marked in one go, so a
// whole page of them needs neither a shadow page nor a table of blames, even for a moment.
type Uniform = set | unset(Origin)

fn uniformity(of: Value) -> Uniform? {
  if of.word.unset == 0 { return :set }
  if of.word.unset == all_bits and of.blame is :one(origin) { :unset(origin) } else { none }
}

fn Memory.page_uniformity(self, page: Int) -> Uniform? {
  if @shadow.is_wholly_set(page) { return :set }
  if @shadow.is_wholly_unset(page) { :unset(try @blames.only_origin(page)) } else { none }
}

fn Memory.mark(edit self, page: Int, from: Int, to: Int, state: Uniform) {
  match state {
    :set => {
      @shadow.fill(page, from, to, is_unset: false)
      if @shadow.is_wholly_set(page) { @blames.forget(page) }
    }
    :unset(origin) => {
      @blames.fill(page, from, to, :one(origin), is_first: @shadow.is_wholly_set(page))
      @shadow.fill(page, from, to, is_unset: true)
    }
  }
}

// Calls `visit` with each page that a run of words touches, and the slots that it covers there.
fn for_each_page(first: Size, count: Size, visit: fn(Int, Int, Int)) {
  var index = first
  while index < first + count {
    (page, from) = split(index)
    to = min(words_per_page, from + first + count - index)
    visit(page, from, to)
    index += to - from
  }
}

// The word that holds a byte, and the byte's lowest bit in it.
inline fn locate(address: Size) -> (Size, Int) { (address >> 3, 8 * (address & 7)) }

// The page that holds a word, and the word's slot in it.
inline fn split(index: Size) -> (Int, Int) { (index / words_per_page, index % words_per_page) }

inline fn mask_of(width: Width) -> u64 { all_bits >> (64 - 8 * width) }

inline fn Memory.word_at(self, index: Size) -> Word {
  claim result == @word(index)

  (page, slot) = split(index)
  Word { bits: @contents[@pages[page]][slot], unset: @shadow.get(page, slot) }
}

fn Memory.value_at(self, index: Size) -> Value {
  claim result.word == @word(index)

  (page, slot) = split(index)
  Value { word: @word_at(index), blame: @blames.get(page, slot) }
}

// Each `put` writes the bits of a word that are in the mask, and leaves the others alone.

inline fn Memory.put_bits(edit self, page: Int, slot: Int, mask: u64, bits: u64) {
  claim @size == old @size and identical(@shadow, old @shadow)
  claim every p in 0..@pages.size {
    every s in 0..words_per_page {
      @held(p, s)
        == if p == page and s == slot {
          blend((old self).held(p, s), mask, bits)
        } else {
          (old self).held(p, s)
        }
    }
  }

  if @pages[page] == untouched { @touch(page) }
  edit held = @contents[@pages[page]][slot]
  held = (held & ~mask) | (bits & mask)
}

inline fn Memory.put_known(edit self, index: Size, mask: u64, bits: u64) {
  claim @has_put(old self, index, mask, Word { bits })

  (page, slot) = split(index)
  @put_bits(page, slot, mask, bits)
  unset = @shadow.get(page, slot)
  proof blending_zeros(unset, mask)
  if (unset & mask) != 0 {
    @shadow.put(page, slot, unset & ~mask)
    if @shadow.is_wholly_set(page) { @blames.forget(page) }
  }
}

fn Memory.put(edit self, index: Size, mask: u64, take stored: Value) {
  claim @has_put(old self, index, mask, stored.word)

  proof parts_join(@word(index), mask, stored.word)
  if (stored.word.unset & mask) == 0 { return @put_known(index, mask, stored.word.bits) }

  (page, slot) = split(index)
  merged = if mask == all_bits {
    stored
  } else {
    value.apply(:bit_or, @value_at(index).masked(~mask), stored.masked(mask))
  }

  prove merged.word == blended(@word(index), mask, (old stored).word)
  proof blending_everything(@held(page, slot), merged.word.bits)
  @put_bits(page, slot, all_bits, merged.word.bits)
  @blames.fill(page, slot, slot + 1, merged.blame, is_first: @shadow.is_wholly_set(page))
  @shadow.put(page, slot, merged.word.unset)
}

// Gives a page contents of its own.
fn Memory.touch(edit self, page: Int) {
  proved require @pages.get(page) == untouched
  claim @size == old @size and identical(@shadow, old @shadow) and @pages[page] != untouched
  claim every p in 0..@pages.size {
    every s in 0..words_per_page { @held(p, s) == (old self).held(p, s) }
  }

  @pages[page] = u32(@contents.size)
  @contents.push(@contents[untouched])
}
