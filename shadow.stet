// The shadow of memory, as pages of 64-bit words with a 1 for each unset bit.
//
// Every page that's wholly set shares one shadow page, and every page that's wholly unset shares
// another. A page gets its own when it's first mixed, and gives it back as soon as it no longer is.
part proofs/shadow

import ./word { all_bits }

pub const words_per_page = 512
const bits_per_page = 64 * words_per_page

// Places in the pool.
const all_set: u32 = 0
const all_unset: u32 = 1

type Page { shadow: u32, unset_count: u32 }

// A page in the pool that was given back is still all zeros or all ones. Keeping the two kinds
// apart lets a page flip between whole and mixed without 4 KiB being filled each time.
pub type Shadow {
  pages: List<Page>,
  pool: List<[u64; words_per_page]>,
  spare_set: List<u32> = [],
  spare_unset: List<u32> = [],
}

pub spec fn Shadow.page_count(self) -> Int { @pages.size }

// What `get` returns, for claims.
pub spec fn Shadow.at(self, page: Int, slot: Int) -> u64 {
  entry = @pages.get(page) else return 0
  words = @pool.get(entry.shadow) else return 0
  words.get(slot) else 0
}

pub spec fn Shadow.is_filled_with(self, page: Int, pattern: u64) -> Bool {
  every slot in 0..words_per_page { @at(page, slot) == pattern }
}

pub spec fn Shadow.is_mixed(self, page: Int) -> Bool {
  not @is_filled_with(page, 0) and not @is_filled_with(page, all_bits)
}

// Everything starts out unset.
pub fn Shadow.new(page_count: Size) -> Shadow {
  claim result.is_valid() and result.page_count() == page_count
  claim every page in 0..page_count { result.is_filled_with(page, all_bits) }

  Shadow {
    pages: List.filled(page_count, Page { shadow: all_unset, unset_count: bits_per_page }),
    pool: [[0; words_per_page], [all_bits; words_per_page]],
  }
}

// How many pages have a shadow of their own.
pub fn Shadow.mixed_page_count(self) -> Int {
  proved require @is_valid()
  claim result == range_list(0, @page_count()).count(page => @is_mixed(page))

  proof own_pages_are_the_mixed_ones(self)
  @pool.size - 2 - @spare_set.size - @spare_unset.size
}

pub inline fn Shadow.is_wholly_set(self, page: Int) -> Bool {
  proved require @is_valid()
  claim result == @is_filled_with(page, 0)

  proof whole_pages_are_shared(self, page)
  @pages[page].shadow == all_set
}

pub fn Shadow.is_wholly_unset(self, page: Int) -> Bool {
  proved require @is_valid()
  claim result == @is_filled_with(page, all_bits)

  proof whole_pages_are_shared(self, page)
  @pages[page].shadow == all_unset
}

pub inline fn Shadow.get(self, page: Int, slot: Int) -> u64 {
  claim result == @at(page, slot)

  @pool[@pages[page].shadow][slot]
}

pub fn Shadow.put(edit self, page: Int, slot: Int, unset: u64) {
  proved require @is_valid()
  claim @is_valid() and @page_count() == (old self).page_count()
  claim every p in 0..@page_count() {
    every s in 0..words_per_page {
      @at(p, s) == if p == page and s == slot { unset } else { (old self).at(p, s) }
    }
  }

  before = @get(page, slot)
  if before == unset { return }

  @unshare(page)
  @pool[@pages[page].shadow][slot] = unset
  @recount(page, unset.count_ones() - before.count_ones())
}

// Makes the words in `from..to` wholly set or wholly unset.
pub fn Shadow.fill(edit self, page: Int, from: Int, to: Int, is_unset: Bool) {
  require 0 <= from <= to <= words_per_page
  proved require @is_valid()
  claim @is_valid() and @page_count() == (old self).page_count()
  claim every p in 0..@page_count() {
    every s in 0..words_per_page {
      @at(p, s)
        == if p != page or not (from <= s < to) {
          (old self).at(p, s)
        } else if is_unset {
          all_bits
        } else {
          0
        }
    }
  }

  (shared, pattern) = if is_unset { (all_unset, all_bits) } else { (all_set, u64(0)) }
  shadow = @pages[page].shadow
  if shadow == shared { return }
  if to - from == words_per_page and shadow <= all_unset {
    @pages[page] = Page { shadow: shared, unset_count: if is_unset { bits_per_page } else { 0 } }
    return
  }

  @unshare(page)
  flipped = overwrite(edit @pool[@pages[page].shadow], from, to, pattern)
  @recount(page, if is_unset { flipped } else { -flipped })
}

// Returns how many bits it flipped.
inline fn overwrite(edit words: [u64; words_per_page], from: Int, to: Int, pattern: u64) -> Int {
  proved require 0 <= from <= to <= words_per_page and (pattern == 0 or pattern == all_bits)
  claim unset_in(words) == unset_in(old words) + if pattern == 0 { -result } else { result }
  claim every s in 0..words_per_page {
    words[s] == if from <= s < to { pattern } else { (old words)[s] }
  }

  var flipped = 0
  for slot in from..to {
    flipped += (words[slot] ^ pattern).count_ones()
    words[slot] = pattern
  }

  flipped
}

inline fn Shadow.unshare(edit self, page: Int) {
  proved require @is_valid()
  claim 0 <= page < @pages.size and @is_being_written(page)
  claim @pages[page].unset_count == unset_in(@pool[@pages[page].shadow])
  claim @reads_as(old self)

  shared = @pages[page].shadow
  if shared <= all_unset {
    own = @copy_of(shared)
    prove is_own(own) and own < @pool.size and @pool[own] == (old @pool)[shared]

    // This keeps the search short, which an importer's release depends on.
    prove @are_spare(@spare_unset, all_bits) and not @spare_unset.has(own)
    @pages[page].shadow = own
  }
}

fn Shadow.copy_of(edit self, shared: u32) -> u32 {
  alike = if shared == all_set { @spare_set.pop() } else { @spare_unset.pop() }
  if alike is some(spare) { return spare }

  contents = @pool[shared]
  if (@spare_set.pop() else @spare_unset.pop()) is some(spare) {
    @pool[spare] = contents
    return spare
  }

  @pool.push(contents)
  u32(@pool.size - 1)
}

// Follows a write to a page's own shadow, and shares it again if it's no longer mixed.
inline fn Shadow.recount(edit self, page: Int, change: Int) {
  proved require 0 <= page < @pages.size and @is_being_written(page)
  proved require @pages[page].unset_count + change == unset_in(@pool[@pages[page].shadow])
  claim @is_valid()
  claim @reads_as(old self)

  proof counts_of_whole_pages(@pool[@pages[page].shadow])
  edit entry = @pages[page]
  entry.unset_count = u32(Int(entry.unset_count) + change)
  if entry.unset_count == 0 {
    @spare_set.push(replace(edit entry.shadow, all_set))
  } else if entry.unset_count == bits_per_page {
    @spare_unset.push(replace(edit entry.shadow, all_unset))
  }
}
