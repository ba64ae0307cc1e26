// Little-endian memory, with a shadow bit and an origin for each of its bits.
//
// It's kept as aligned 64-bit words. Callers check that an access is inside it.
part proofs/memory

import ./blames { Blames }
import ./shadow { Shadow, words_per_page }
import ./tracking { shifted }
import ./value { Origin, Value }
import ./word { Word, all_bits }

pub const page_size = 8 * words_per_page

// The size of a load or a store, in bytes.
pub type Width = Int where 1 <= it <= 8

// Pages that were never written share this one, which is full of garbage.
const untouched: u32 = 0

pub type Memory {
  pub readonly size: Size,
  pages: List<u32>,  // Each page's place in `contents`.
  contents: List<[u64; words_per_page]>,
  shadow: Shadow,
  blames: Blames,
}
  claim @size == @pages.size * page_size and @shadow.page_count() == @pages.size
  claim @shadow.is_valid()
  claim are_apart(@pages, @contents.size)

// The byte at an address, with its shadow.
pub spec fn Memory.byte(self, address: Int) -> Word { @word(address / 8).byte(address % 8) }

pub spec fn Memory.has_unset(self, address: Int, size: Int) -> Bool {
  any at in address..address + size { @byte(at).unset != 0 }
}

// What a range really holds, garbage included.
pub spec fn Memory.contents_of(self, address: Int, size: Int) -> List<u8> {
  range_list(address, address + size).map(at => u8.wrap(@byte(at).bits))
}

// Whether this is `before`, but with the low `width` bytes of `stored` at the address.
pub spec fn Memory.has_stored(
  self,
  before: Memory,
  address: Int,
  width: Int,
  stored: Word,
) -> Bool {
  @size == before.size and every at in 0..@size {
    @byte(at)
      == if address <= at < address + width { stored.byte(at - address) } else { before.byte(at) }
  }
}

// Whether this is `before`, but with `byte` all through a range.
pub spec fn Memory.has_filled(self, before: Memory, address: Int, size: Int, byte: Word) -> Bool {
  @size == before.size and every at in 0..@size {
    @byte(at) == if address <= at < address + size { byte } else { before.byte(at) }
  }
}

// Whether this is `before`, but with the bytes that it had in one range now also in another.
pub spec fn Memory.has_copied(self, before: Memory, to: Int, from: Int, size: Int) -> Bool {
  @size == before.size and every at in 0..@size {
    @byte(at) == if to <= at < to + size { before.byte(from + at - to) } else { before.byte(at) }
  }
}

// Whether this is `before`, but with `unset` as the shadow of each byte of a range.
pub spec fn Memory.has_marked(self, before: Memory, address: Int, size: Int, unset: u64) -> Bool {
  @size == before.size and every at in 0..@size {
    @byte(at)
      == if address <= at < address + size {
        Word { bits: before.byte(at).bits, unset }
      } else {
        before.byte(at)
      }
  }
}

// Whether `loaded` is the `width` bytes at the address, with known zeros above them.
pub spec fn Memory.gives(self, address: Int, width: Int, loaded: Word) -> Bool {
  every n in 0..8 {
    loaded.byte(n) == if n < width { @byte(address + n) } else { Word { bits: 0 } }
  }
}

// Every word starts out unset, and holds `garbage`.
pub fn Memory.new(page_count: Size, garbage: u64) -> Memory {
  claim result.size == page_count * page_size
  claim every at in 0..result.size { result.byte(at).unset == 0xff }

  Memory {
    size: page_count * page_size,
    pages: List.filled(page_count, untouched),
    contents: [[garbage; words_per_page]],
    shadow: Shadow.new(page_count),
    blames: Blames.new(page_count),
  }
}

pub fn Memory.mixed_page_count(self) -> Int { @shadow.mixed_page_count() }

// The bits above the width are known zeros.
pub inline fn Memory.load_word(self, address: Size, width: Width) -> Word {
  claim result == @loaded(address, width)

  (index, shift) = locate(address)
  low = @word_at(index)
  var bits = low.bits >> shift, unset = low.unset >> shift
  if shift + 8 * width > 64 {
    high = @word_at(index + 1)
    bits |= high.bits <<% (64 - shift)
    unset |= high.unset <<% (64 - shift)
  }

  Word { bits: bits & mask_of(width), unset: unset & mask_of(width) }
}

// The same with its blame, which is slower to find.
pub fn Memory.load(self, address: Size, width: Width) -> Value {
  claim result.word == @loaded(address, width)

  (index, shift) = locate(address)
  low = shifted(@value_at(index), :shift_right, shift)
  if shift + 8 * width <= 64 { return low.masked(mask_of(width)) }

  high = shifted(@value_at(index + 1), :shift_left, 64 - shift)
  proof halves_join(@word(index), @word(index + 1), address % 8, width)
  tracking.apply(:bit_or, low, high.masked(mask_of(width)))
}

// Stores bits that are all set.
pub inline fn Memory.store_known(edit self, address: Size, width: Width, bits: u64) {
  claim @has_stored(old self, address, width, Word { bits }) by {
    stores_bytes(old self, self, address, width, Word { bits })
  }

  (index, shift) = locate(address)
  @put_known(index, mask_of(width) <<% shift, bits <<% shift)
  if shift + 8 * width > 64 {
    @put_known(index + 1, mask_of(width) >> (64 - shift), bits >> (64 - shift))
  }
}

pub fn Memory.store(edit self, address: Size, width: Width, stored: Value) {
  claim @has_stored(old self, address, width, stored.word) by {
    stores_bytes(old self, self, address, width, stored.word)
  }

  (index, shift) = locate(address)
  @put(index, mask_of(width) <<% shift, shifted(stored, :shift_left, shift))
  if shift + 8 * width > 64 {
    @put(index + 1, mask_of(width) >> (64 - shift), shifted(stored, :shift_right, 64 - shift))
  }
}

// Makes whole words unset. They keep what they held, as real memory does.
pub fn Memory.mark_unset(edit self, address: Size, size: Size, origin: Origin) {
  require address % 8 == 0, size % 8 == 0
  claim @has_marked(old self, address, size, 0xff)

  var index = address / 8
  end = index + size / 8
  while index < end {
    invariant address / 8 <= index <= end
    invariant @has_marked(old self, address, 8 * index - address, 0xff)

    (page, from, to) = first_run(index, end)
    @mark(page, from, to, :unset(origin))
    index += to - from
  }
}

// Stores the low byte of `byte` at every address in a range.
pub fn Memory.fill(edit self, address: Size, size: Size, byte: Value) {
  claim @has_filled(old self, address, size, byte.word.byte(0))

  pattern = repeated(byte)
  head = min(size, -address & 7)
  tail = (size - head) % 8
  if head > 0 { @store(address, head, pattern) }

  var index = (address + head) / 8
  end = index + (size - head) / 8
  while index < end {
    invariant (address + head) / 8 <= index <= end
    invariant @has_filled(old self, address, size - tail - 8 * (end - index), byte.word.byte(0))

    (page, from, to) = first_run(index, end)
    @fill_words(page, from, to, pattern)
    index += to - from
  }

  if tail > 0 { @store(address + size - tail, tail, pattern) }
}

// A word that has the low byte of `byte` in each of its own.
fn repeated(byte: Value) -> Value {
  claim every n in 0..8 { result.word.byte(n) == byte.word.byte(0) }

  one = byte.masked(0xff)
  if one.word.unset == 0 { return Value.known(one.word.bits * 0x0101_0101_0101_0101) }
  doubled(doubled(doubled(one, 1), 2), 4)
}

// Puts a copy of the low `width` bytes above them, where there's nothing but known zeros.
fn doubled(low: Value, width: Width) -> Value {
  proved require width <= 4 and low.word.highest() <= mask_of(width)
  spec high = low.word.raised(8 * width)
  claim result.word == Word { bits: low.word.bits | high.bits, unset: low.word.unset | high.unset }

  proof parts_apart(low.word, high)
  proof raising_clears_the_way(low.word, width)
  tracking.apply(:bit_or, low, shifted(low, :shift_left, 8 * width))
}

fn Memory.fill_words(edit self, page: Int, from: Int, to: Int, pattern: Value) {
  proved require 0 <= page and 0 <= from <= to <= words_per_page
  proved require every n in 0..8 { pattern.word.byte(n) == pattern.word.byte(0) }
  spec first = page * words_per_page + from
  claim @has_filled(old self, 8 * first, 8 * (to - from), pattern.word.byte(0)) by {
    fills_bytes(old self, self, first, to - from, pattern.word)
  }

  if uniformity(pattern) is some(uniform) {
    @fill_bits(page, from, to, pattern.word.bits)
    @mark(page, from, to, uniform)
  } else {
    for slot in from..to { @put(page * words_per_page + slot, all_bits, pattern) }
  }
}

inline fn Memory.fill_bits(edit self, page: Int, from: Int, to: Int, bits: u64) {
  claim @size == old @size and identical(@shadow, old @shadow)
  claim every p in 0..@pages.size {
    every s in 0..words_per_page {
      @held(p, s) == if p == page and from <= s < to { bits } else { (old self).held(p, s) }
    }
  }

  if @pages[page] == untouched { @touch(page) }
  @contents[@pages[page]][from..to].fill(bits)
}

// Copies bytes with their shadows and origins. The two ranges may overlap.
pub fn Memory.copy_bytes(edit self, to: Size, from: Size, size: Size) {
  proved require from + size <= @size
  claim @has_copied(old self, to, from, size)

  is_backward = from < to < from + size
  var left = size
  while left > 0 {
    decreases left

    spec done = if is_backward { left } else { 0 }

    invariant 0 <= left <= size
    invariant @has_copied(old self, to + done, from + done, size - left)

    // A piece is either part of one word of the destination, or whole words of one of its pages.
    room = if is_backward {
      (to + left - 1) % page_size + 1
    } else {
      page_size - (to + size - left) % page_size
    }

    piece = min(
      left,
      if room % 8 != 0 { room % 8 } else if left < 8 { left } else { min(room, left & ~7) },
    )
    offset = if is_backward { left - piece } else { size - left }
    if piece < 8 {
      @copy_one(to + offset, from + offset, piece)
    } else {
      @copy_words(to + offset, from + offset, piece / 8, is_backward)
    }

    left -= piece
  }
}

fn Memory.copy_words(edit self, to: Size, from: Size, count: Size, is_backward: Bool) {
  proved require from + 8 * count <= @size and count > 0
  proved require to % 8 == 0 and to % page_size + 8 * count <= page_size
  proved require is_safe_order(to, from, 8 * count, is_backward)
  claim @has_copied(old self, to, from, 8 * count)

  uniform = @page_uniformity(from / page_size)
  if uniform is some(state) and uniform == @page_uniformity((from + 8 * count - 1) / page_size) {
    (page, first) = split(to / 8)
    @copy_bits(to, from, count, is_backward)
    @mark(page, first, first + count, state)
    return
  }

  for step in 0..count {
    spec done = if is_backward { 8 * (count - step) } else { 0 }

    invariant @has_copied(old self, to + done, from + done, 8 * step)

    n = if is_backward { count - 1 - step } else { step }
    spec before = self
    @copy_one(to + 8 * n, from + 8 * n, 8)
    proof copies_add_up(old self, before, self, to, from, 8 * count, 8 * step, 8, is_backward)
  }
}

// Copies what whole words hold, and leaves the shadow to the caller.
inline fn Memory.copy_bits(edit self, to: Size, from: Size, count: Size, is_backward: Bool) {
  proved require from + 8 * count <= @size
  proved require to % 8 == 0 and to % page_size + 8 * count <= page_size
  proved require is_safe_order(to, from, 8 * count, is_backward)
  claim @has_copied_bits(old self, to, from, 8 * count)

  (page, first) = split(to / 8)
  for step in 0..count {
    spec done = if is_backward { 8 * (count - step) } else { 0 }

    invariant @has_copied_bits(old self, to + done, from + done, 8 * step)

    n = if is_backward { count - 1 - step } else { step }
    spec before = self
    bits = @load_word(from + 8 * n, 8).bits
    @put_bits(page, first + n, all_bits, bits)
    proof puts_bits(before, self, to + 8 * n, from + 8 * n, before.loaded(from + 8 * n, 8))
  }
}

inline fn Memory.copy_one(edit self, to: Size, from: Size, width: Width) {
  claim @has_copied(old self, to, from, width)

  copied = @load_word(from, width)
  if copied.unset == 0 {
    @store_known(to, width, copied.bits)
  } else if width == 8 and to % 8 == 0 and from % 8 == 0 {
    @put(to / 8, all_bits, @value_at(from / 8))
  } else {
    @store(to, width, @load(from, width))
  }
}

// Bits that are all set, or all unset with one origin. A run of them is marked in one go, so a
// whole page of them needs neither a shadow page nor a list of blames, even for a moment.
type Uniform = set | unset(Origin)

fn uniformity(of: Value) -> Uniform? {
  if of.word.unset == 0 { return :set }
  if of.word.unset == all_bits and of.blame is :one(origin) { :unset(origin) } else { none }
}

fn Memory.page_uniformity(self, page: Int) -> Uniform? {
  claim if result is some(state) { @shadow.is_filled_with(page, unset_of(state)) }

  if @shadow.is_wholly_set(page) { return :set }
  if @shadow.is_wholly_unset(page) { :unset(try @blames.only_origin(page)) } else { none }
}

fn Memory.mark(edit self, page: Int, from: Int, to: Int, state: Uniform) {
  spec first = page * words_per_page + from
  claim @has_marked_words(old self, first, to - from, unset_of(state))
  claim @has_marked(old self, 8 * first, 8 * (to - from), unset_of(state) & 0xff)

  match state {
    :set => {
      @shadow.fill(page, from, to, is_unset: false)
      if @shadow.is_wholly_set(page) { @blames.forget(page) }
    }
    :unset(origin) => {
      @blames.fill(page, from, to, :one(origin), is_first: @shadow.is_wholly_set(page))
      @shadow.fill(page, from, to, is_unset: true)
    }
  }
}

// The first page that the words in `index..end` touch, and the slots that they cover there.
inline fn first_run(index: Size, end: Size) -> (Int, Int, Int) {
  (page, from) = split(index)
  (page, from, min(words_per_page, from + end - index))
}

// The word that holds a byte, and the byte's lowest bit in it.
inline fn locate(address: Size) -> (Size, Int) { (address >> 3, 8 * (address & 7)) }

// The page that holds a word, and the word's slot in it.
inline fn split(index: Size) -> (Int, Int) { (index / words_per_page, index % words_per_page) }

inline fn mask_of(width: Width) -> u64 { all_bits >> (64 - 8 * width) }

inline fn Memory.word_at(self, index: Size) -> Word {
  claim result == @word(index)

  (page, slot) = split(index)
  Word { bits: @contents[@pages[page]][slot], unset: @shadow.get(page, slot) }
}

fn Memory.value_at(self, index: Size) -> Value {
  claim result.word == @word(index)

  (page, slot) = split(index)
  Value { word: @word_at(index), blame: @blames.get(page, slot) }
}

// Each `put` writes the bits of a word that are in the mask, and leaves the others alone.

inline fn Memory.put_bits(edit self, page: Int, slot: Int, mask: u64, bits: u64) {
  claim @size == old @size and identical(@shadow, old @shadow)
  claim every p in 0..@pages.size {
    every s in 0..words_per_page {
      @held(p, s)
        == if p == page and s == slot {
          blend((old self).held(p, s), mask, bits)
        } else {
          (old self).held(p, s)
        }
    }
  }

  if @pages[page] == untouched { @touch(page) }
  edit held = @contents[@pages[page]][slot]
  held = (held & ~mask) | (bits & mask)
}

inline fn Memory.put_known(edit self, index: Size, mask: u64, bits: u64) {
  claim @has_put(old self, index, mask, Word { bits })

  (page, slot) = split(index)
  @put_bits(page, slot, mask, bits)
  unset = @shadow.get(page, slot)
  proof blending_zeros(unset, mask)
  if (unset & mask) != 0 {
    @shadow.put(page, slot, unset & ~mask)
    if @shadow.is_wholly_set(page) { @blames.forget(page) }
  }
}

fn Memory.put(edit self, index: Size, mask: u64, take stored: Value) {
  claim @has_put(old self, index, mask, stored.word)

  proof parts_join(@word(index), mask, stored.word)
  if (stored.word.unset & mask) == 0 { return @put_known(index, mask, stored.word.bits) }

  (page, slot) = split(index)
  merged = if mask == all_bits {
    stored
  } else {
    tracking.apply(:bit_or, @value_at(index).masked(~mask), stored.masked(mask))
  }

  prove merged.word == blended(@word(index), mask, (old stored).word)
  @put_bits(page, slot, all_bits, merged.word.bits)
  @blames.fill(page, slot, slot + 1, merged.blame, is_first: @shadow.is_wholly_set(page))
  @shadow.put(page, slot, merged.word.unset)
}

// Gives a page contents of its own.
fn Memory.touch(edit self, page: Int) {
  proved require @pages.get(page) == untouched
  claim @size == old @size and identical(@shadow, old @shadow) and @pages[page] != untouched
  claim every p in 0..@pages.size {
    every s in 0..words_per_page { @held(p, s) == (old self).held(p, s) }
  }

  @pages[page] = u32(@contents.size)
  @contents.push(@contents[untouched])
}
