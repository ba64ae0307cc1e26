// What has to be true of the pool, so that sharing a shadow page is safe and saves all that it can.
part of shadow

pub spec fn Shadow.is_valid(self) -> Bool {
  opaque

  @is_laid_out() and every page in @pages { @is_settled(page) }
}

// The same, but this page has a shadow of its own that may be miscounted, or no longer mixed.
spec fn Shadow.is_being_written(self, page: Int) -> Bool {
  @is_laid_out() and every p, entry in @pages {
    if p == page { is_own(entry.shadow) } else { @is_settled(entry) }
  }
}

// Each place in the pool after the shared two is either one page's own, or spare.
spec fn Shadow.is_laid_out(self) -> Bool {
  @pool.size == 2 + @pages.count(page => is_own(page.shadow)) + @spare_set.size + @spare_unset.size
    and is_all(@pool[all_set], 0)
    and is_all(@pool[all_unset], all_bits)
    and (every page in @pages { page.shadow < @pool.size })
    and (every p, one in @pages {
      every q, other in @pages {
        if p != q and is_own(one.shadow) { one.shadow != other.shadow }
      }
    })
    and @are_spare(@spare_set, 0)
    and @are_spare(@spare_unset, all_bits)
}

spec fn Shadow.are_spare(self, spares: [u32], pattern: u64) -> Bool {
  every i, spare in spares {
    is_own(spare)
      and spare < @pool.size
      and is_all(@pool[spare], pattern)
      and (every page in @pages { page.shadow != spare })
      and every j in 0..i { spares[j] != spare }
  }
}

// The page's count is right, and it has a shadow of its own only if it's mixed.
spec fn Shadow.is_settled(self, page: Page) -> Bool {
  page.shadow < @pool.size
    and page.unset_count == unset_in(@pool[page.shadow])
    and if is_own(page.shadow) { 0 < page.unset_count < bits_per_page }
}

spec fn Shadow.reads_as(self, other: Shadow) -> Bool {
  @pages.size == other.pages.size and every page in 0..@pages.size {
    every slot in 0..words_per_page { @at(page, slot) == other.at(page, slot) }
  }
}

spec fn is_own(shadow: u32) -> Bool { shadow > all_unset }

spec fn is_all(words: [u64; words_per_page], pattern: u64) -> Bool {
  every slot in 0..words_per_page { words[slot] == pattern }
}

spec fn unset_in(words: [u64]) -> Int { words.sum(unset => unset.count_ones()) }

proof fn whole_pages_are_shared(shadow: Shadow, page: Int) {
  require shadow.is_valid()

  claim if shadow.pages.get(page) is some(entry) {
    (entry.shadow == all_set) == shadow.is_filled_with(page, 0)
      and (entry.shadow == all_unset) == shadow.is_filled_with(page, all_bits)
  }

  if shadow.pages.get(page) is some(entry) {
    words = shadow.pool[entry.shadow]
    counts_of_whole_pages(words)
  }
}

proof fn own_pages_are_the_mixed_ones(shadow: Shadow) {
  require shadow.is_valid()

  claim shadow.pages.count(page => is_own(page.shadow))
    == range_list(0, shadow.pages.size).count(page => shadow.is_mixed(page))

  prove every page in 0..shadow.pages.size {
    is_own(shadow.pages[page].shadow) == shadow.is_mixed(page)
  } by {
    whole_pages_are_shared(shadow, page)
  }
}

proof fn counts_of_whole_pages(words: [u64; words_per_page]) {
  claim 0 <= unset_in(words) <= bits_per_page
  claim (unset_in(words) == 0) == is_all(words, 0)
  claim (unset_in(words) == bits_per_page) == is_all(words, all_bits)

  extreme_counts(words)
}

proof fn extreme_counts(words: [u64]) {
  claim 0 <= unset_in(words) <= 64 * words.size
  claim (unset_in(words) == 0) == every unset in words { unset == 0 }
  claim (unset_in(words) == 64 * words.size) == every unset in words { unset == all_bits }

  if words.last() is some(last) {
    prove (last.count_ones() == 0) == (last == 0) by bits
    prove (last.count_ones() == 64) == (last == all_bits) by bits
    extreme_counts(words[..words.size - 1])
  }
}
