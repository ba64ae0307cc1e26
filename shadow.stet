// The shadow of memory, as pages of 64-bit words with a 1 for each unset bit.
//
// Every page that's wholly set shares one shadow page, and every page that's wholly unset shares
// another. A page gets its own when it's first mixed, and gives it back as soon as it no longer is.
import ./word { all_bits }

pub const words_per_page = 512
const bits_per_page = 64 * words_per_page

// Places in the pool.
const all_set: u32 = 0
const all_unset: u32 = 1

type Page { shadow: u32, unset_count: u32 }

// A page in the pool that was given back is still all zeros or all ones. Keeping the two kinds
// apart lets a page flip between whole and mixed without 4 KiB being filled each time.
pub type Shadow {
  pages: List<Page>,
  pool: List<[u64; words_per_page]>,
  spare_set: List<u32> = [],
  spare_unset: List<u32> = [],
}

// Everything starts out unset.
pub fn Shadow.new(page_count: Size) -> Shadow {
  Shadow {
    pages: List.filled(page_count, Page { shadow: all_unset, unset_count: bits_per_page }),
    pool: [[0; words_per_page], [all_bits; words_per_page]],
  }
}

// How many pages have a shadow of their own.
pub fn Shadow.mixed_page_count(self) -> Int { @pool.size - 2 - @spare_set.size - @spare_unset.size }

pub inline fn Shadow.is_wholly_set(self, page: Int) -> Bool { @pages[page].shadow == all_set }
pub fn Shadow.is_wholly_unset(self, page: Int) -> Bool { @pages[page].shadow == all_unset }

pub inline fn Shadow.get(self, page: Int, slot: Int) -> u64 { @pool[@pages[page].shadow][slot] }

pub fn Shadow.put(edit self, page: Int, slot: Int, unset: u64) {
  before = @get(page, slot)
  if before == unset { return }

  @unshare(page)
  @pool[@pages[page].shadow][slot] = unset
  @recount(page, unset.count_ones() - before.count_ones())
}

// Makes the words in `from..to` wholly set or wholly unset.
pub fn Shadow.fill(edit self, page: Int, from: Int, to: Int, is_unset: Bool) {
  (shared, pattern) = if is_unset { (all_unset, all_bits) } else { (all_set, u64(0)) }
  shadow = @pages[page].shadow
  if shadow == shared { return }
  if to - from == words_per_page and shadow <= all_unset {
    @pages[page] = Page { shadow: shared, unset_count: if is_unset { bits_per_page } else { 0 } }
    return
  }

  @unshare(page)
  var flipped = 0
  for edit unset in @pool[@pages[page].shadow][from..to] {
    flipped += (unset ^ pattern).count_ones()
    unset = pattern
  }

  @recount(page, if is_unset { flipped } else { -flipped })
}

inline fn Shadow.unshare(edit self, page: Int) {
  shared = @pages[page].shadow
  if shared <= all_unset { @pages[page].shadow = @copy_of(shared) }
}

fn Shadow.copy_of(edit self, shared: u32) -> u32 {
  alike = if shared == all_set { @spare_set.pop() } else { @spare_unset.pop() }
  if alike is some(spare) { return spare }

  contents = @pool[shared]
  if (@spare_set.pop() else @spare_unset.pop()) is some(spare) {
    @pool[spare] = contents
    return spare
  }

  @pool.push(contents)
  u32(@pool.size - 1)
}

// Follows a write to a page's own shadow, and shares it again if it's no longer mixed.
inline fn Shadow.recount(edit self, page: Int, change: Int) {
  edit entry = @pages[page]
  entry.unset_count = u32(Int(entry.unset_count) + change)
  if entry.unset_count == 0 {
    @spare_set.push(replace(edit entry.shadow, all_set))
  } else if entry.unset_count == bits_per_page {
    @spare_unset.push(replace(edit entry.shadow, all_unset))
  }
}
