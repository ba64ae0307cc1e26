// The frames and blocks that a warning names, and their padding. A " / " separates lines here.
import bittracker { Region, Warning, Word }
import ./helpers { only_warning, run_quietly }

fn regions(warning: Warning) -> List<Region> {
  warning.sources.filter_map(source => match source {
    :frame(region) | :block(region) => region
    :register(_) | :unreserved => none
  })
}

test "a write names every source once, however many there are" {
  // Each block is 24 bytes, so that they fill three pages and some cross from one to the next.
  found = regions(
    only_warning(
      "mov r2, 500 / again: alloc r1, 24 / sub r2, r2, 1 / bne r2, 0, again / write 0x101000, 12000"
    )
  )

  expect found.map(region => region.address) == List.filled_by(500, n => 0x10_1000 + 24 * n)
}

test "a frame or a block is named with the size that was asked for" {
  size = each(1, 7, 8, 9, 4097)
  expect regions(only_warning("enter {size} / write sp, 1")).map(r => (r.address, r.size))
    == [(0x10_1000 - (size + 7) / 8 * 8, size)]
  expect regions(only_warning("alloc r1, {size} / write r1, 1")).map(r => (r.address, r.size))
    == [(0x10_1000, size)]
}

test "the padding of a frame or a block is unset too, and its neighbors are left alone" {
  (reserve, from, to) = each(
    ("alloc r1, 0", 0, 8),
    ("alloc r1, 1", 0, 8),
    ("alloc r1, 8", 0, 8),
    ("alloc r1, 9", 0, 16),
    ("enter 0", 0, 0),
    ("enter 1", -8, 0),
    ("enter 8", -8, 0),
    ("enter 9", -16, 0),
  )

  // The stack ends where the heap starts.
  tracked = run_quietly("fill {0x10_1000 - 32}, 7, 64 / {reserve}")
  for offset in -32..32 {
    expect tracked.byte_at(0x10_1000 + offset)
      == Word { bits: 7, unset: if from <= offset < to { 0xff } else { 0 } }
  }
}

test "the padding of an empty block is blamed on that block" {
  found = regions(only_warning("alloc r1, 8 / free r1 / alloc r1, 0 / write r1, 8"))
  expect found.map(region => (region.site.place.line, region.size)) == [(3, 0)]
}
