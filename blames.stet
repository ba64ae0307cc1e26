// The blame for each word of memory. What it says of a word with no unset bits is stale.
//
// A page keeps just the places where its blame changes, so it takes space by how many frames or
// blocks it has, and not by their size.
import ./shadow { words_per_page }
import ./value { Blame, Origin }

// The blame from a slot up to the next change.
type Change { slot: Int, blame: Blame }

// The changes are in order, and each has another blame than the one before it.
type Page { first: Blame = :one(:unreserved), changes: List<Change> = [] }

pub type Blames { pages: List<Page> }

pub fn Blames.new(page_count: Size) -> Blames { Blames { pages: List.filled(page_count, Page {}) } }

pub fn Blames.get(self, page: Int, slot: Int) -> Blame {
  @pages[page].blame_after(@pages[page].changes_up_to(slot))
}

// The origin of a page that has just one.
pub fn Blames.only_origin(self, page: Int) -> Origin? {
  if @pages[page].changes.is_empty() and @pages[page].first is :one(origin) { origin } else { none }
}

// How many blames it holds besides one for each page, which is a measure of its space.
pub fn Blames.entry_count(self) -> Int { @pages.sum(page => page.changes.size) }

// Blames the words in `from..to`. `is_first` says that the page has had no unset bits till now.
pub fn Blames.fill(edit self, page: Int, from: Int, to: Int, blame: Blame, is_first: Bool) {
  if is_first or to - from == words_per_page {
    @pages[page] = Page { first: blame }
  } else if from < to {
    @pages[page].fill(from, to, blame)
  }
}

// Frees the space of a page that has no unset bits left.
pub fn Blames.forget(edit self, page: Int) { @pages[page] = Page {} }

inline fn Page.changes_up_to(self, slot: Int) -> Int {
  @changes.partition_point(change => change.slot <= slot)
}

inline fn Page.blame_after(self, change_count: Int) -> read Blame {
  if change_count == 0 { @first } else { @changes[change_count - 1].blame }
}

fn Page.fill(edit self, from: Int, to: Int, blame: Blame) {
  // The changes in `start..end` lie inside the range. The first is written over where it can be,
  // since a new frame often has the same ends as an old one, and then no others have to move.
  var start = @changes_up_to(from - 1), end = start
  while end < @changes.size and @changes[end].slot < to { end += 1 }

  if @changes.get(end)?.slot == to {
    if @changes[end].blame == blame { end += 1 }
  } else if to < words_per_page and @blame_after(end) != blame {
    @changes.insert(end, Change { slot: to, blame: @blame_after(end) })
  }

  if from == 0 {
    @first = blame
  } else if @blame_after(start) != blame {
    change = Change { slot: from, blame }
    if start < end { @changes[start] = change } else { @changes.insert(start, change) }
    start += 1
  }

  if start < end { @changes.remove_range(start, end) }
}
