test "whole pages need no shadow of their own, however many there are" {
  var shadow = Shadow.new(10_000)
  for page in 0..10_000 by 2 { shadow.fill(page, 0, words_per_page, is_unset: false) }
  expect shadow.pool.size == 2
  expect shadow.get(9998, 7) == 0 and shadow.get(9999, 7) == all_bits
}

test "pages that are set a word at a time take turns with one shadow page" {
  var shadow = Shadow.new(50)
  for page in 0..50 {
    for slot in 0..words_per_page { shadow.put(page, slot, 0) }
  }

  expect shadow.mixed_page_count() == 0 and shadow.pool.size == 3
}

test "a single bit keeps a page from being shared" {
  var shadow = Shadow.new(1)
  shadow.put(0, 511, all_bits >> 1)
  expect shadow.mixed_page_count() == 1
  shadow.put(0, 511, all_bits)
  expect shadow.mixed_page_count() == 0
}

// There are few places and patterns, so that steps often undo each other and pages become whole.
type PageNumber = Int where 0 <= it < 3

table Edge | slot: Int {
  first    | 0
  second   | 1
  last     | 511
}

table Pattern | unset: u64 {
  clear       | 0
  full        | all_bits
  low         | 1
  high        | 0xff << 56
}

type Step =
  | put(PageNumber, Edge, Pattern)
  | fill_from(PageNumber, Edge, Bool)
  | fill(PageNumber, Bool)

test "it reads like a flat shadow, and exactly the mixed pages have their own" (steps: List<Step>) {
  var shadow = Shadow.new(3), flat = [[all_bits; words_per_page]; 3]
  for step in steps {
    match step {
      :put(page, edge, pattern) => {
        shadow.put(page, edge.slot, pattern.unset)
        flat[page][edge.slot] = pattern.unset
      }
      :fill_from(page, edge, is_unset) => {
        shadow.fill(page, edge.slot, words_per_page, is_unset)
        flat[page][edge.slot..].fill(if is_unset { all_bits } else { 0 })
      }
      :fill(page, is_unset) => {
        shadow.fill(page, 0, words_per_page, is_unset)
        flat[page].fill(if is_unset { all_bits } else { 0 })
      }
    }

    var mixed = 0
    for page, words in flat {
      expect shadow.pool[shadow.pages[page].shadow] == words
      expect shadow.is_wholly_set(page) == (words == [0; words_per_page])
      if words != [0; words_per_page] and words != [all_bits; words_per_page] { mixed += 1 }
    }

    expect shadow.mixed_page_count() == mixed
    expect shadow.pool.size <= 2 + 3
  }
}
