// The blame for each word of memory. What it says of a word with no unset bits is stale.
//
// Most pages have a single origin. A page gets a table, with an entry for each word, only once a
// second origin lands in it.
import ./shadow { words_per_page }
import ./value { Blame, Origin }

// `origin` stands for the whole page if it has no table.
type Page { origin: Origin, table: u32? = none }

pub type Blames { pages: List<Page>, tables: List<List<Blame>> = [], spare: List<u32> = [] }

pub fn Blames.new(page_count: Size) -> Blames {
  Blames { pages: List.filled(page_count, Page { origin: :unreserved }) }
}

pub fn Blames.get(self, page: Int, slot: Int) -> Blame {
  if @pages[page].table is some(table) { @tables[table][slot] } else { :one(@pages[page].origin) }
}

// The origin of a page that has no table.
pub fn Blames.only_origin(self, page: Int) -> Origin? {
  if @pages[page].table is none { @pages[page].origin } else { none }
}

// How many blames it holds besides one for each page, which is a measure of its space.
pub fn Blames.entry_count(self) -> Int { @tables.sum(table => table.size) }

// Blames the words in `from..to`. `is_first` says that the page has had no unset bits till now.
pub fn Blames.fill(edit self, page: Int, from: Int, to: Int, blame: Blame, is_first: Bool) {
  if blame is :one(origin) and to - from == words_per_page {
    @forget(page)
    @pages[page].origin = origin
    return
  }

  if @pages[page].table is none {
    if is_first and @spare.pop() is some(spare) {
      // Stale entries do no harm here. Taking the table now spares a busy stack page from filling
      // one each time that it goes from wholly set to having two frames.
      @pages[page].table = spare
    } else if blame is :one(origin) and (is_first or origin == @pages[page].origin) {
      @pages[page].origin = origin
      return
    }
  }

  table = @pages[page].table else @add_table(page)
  for edit entry in @tables[table][from..to] { entry = blame }
}

// Frees the table of a page that has no unset bits left.
pub fn Blames.forget(edit self, page: Int) {
  if @pages[page].table.take() is some(table) { @spare.push(table) }
}

fn Blames.add_table(edit self, page: Int) -> u32 {
  entries = List.filled(words_per_page, Blame.one(@pages[page].origin))
  table = @spare.pop() else {
    @tables.push([])
    u32(@tables.size - 1)
  }

  @tables[table] = entries
  @pages[page].table = table
  table
}
