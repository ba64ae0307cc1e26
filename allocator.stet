// Hands out blocks of a range of addresses, by best fit.
//
// Its records are kept outside the machine's memory, so a stray store can't damage them.
import sorted { SortedSet }

// Nothing from `top` to `end` is in use. Below that, free gaps never touch each other or `top`.
pub type Allocator {
  top: Size,
  end: Size,
  block_sizes: Map<Int, Size> = Map(),                    // By address.
  gap_ends: Map<Int, Size> = Map(),                       // By start.
  gap_starts: Map<Int, Size> = Map(),                     // By end.
  gaps_by_size: SortedSet<(Int, Int)> = SortedSet.new(),  // Each is a size and a start.
}

pub fn Allocator.new(start: Size, end: Size) -> Allocator {
  require start % 8 == 0

  Allocator { top: start, end }
}

// Blocks are whole words, and even an empty one has an address of its own.
pub fn padded(size: Size) -> Size { max(8, size.round_up(8)) }

// Returns the block's address, or none if there's no room.
pub fn Allocator.allocate(edit self, size: Size) -> Size? {
  needed = padded(size)
  address = @take_from_gap(needed) else try @take_from_top(needed)
  @block_sizes[address] = needed
  address
}

// Returns false if no block starts at the address.
pub fn Allocator.free(edit self, address: Size) -> Bool {
  size = @block_sizes.swap_remove(address) else return false
  var start = address, end: Size = address + size
  if @gap_starts.get(address) is some(earlier) {
    start = earlier
    @remove_gap(start, address)
  }

  if @gap_ends.get(address + size) is some(later) {
    end = later
    @remove_gap(address + size, end)
  }

  if end == @top { @top = start } else { @add_gap(start, end) }
  true
}

// These two are for claims, which can't call a method that edits. Each gives the allocator that the
// call leaves, and its result.
pub fn Allocator.after_allocating(self, size: Size) -> (Allocator, Size?) {
  var after = copy self
  address = after.allocate(size)
  (after, address)
}

pub fn Allocator.after_freeing(self, address: Size) -> (Allocator, Bool) {
  var after = copy self
  is_freed = after.free(address)
  (after, is_freed)
}

fn Allocator.take_from_gap(edit self, needed: Size) -> Size? {
  if @gaps_by_size.is_empty() { return none }
  var large_enough = @gaps_by_size.iter().at_least((needed, 0))
  (size, start) = try large_enough.next()
  @remove_gap(start, start + size)
  if size > needed { @add_gap(start + needed, start + size) }
  start
}

fn Allocator.take_from_top(edit self, needed: Size) -> Size? {
  if needed > @end - @top { return none }
  @top += needed
  @top - needed
}

fn Allocator.add_gap(edit self, start: Size, end: Size) {
  @gap_ends[start] = end
  @gap_starts[end] = start
  _ = @gaps_by_size.add((end - start, start))
}

fn Allocator.remove_gap(edit self, start: Size, end: Size) {
  _ = @gap_ends.swap_remove(start)
  _ = @gap_starts.swap_remove(end)
  _ = @gaps_by_size.remove((end - start, start))
}
