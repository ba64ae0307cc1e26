import ./value { Breakdown, Share }

type Edge = Int where 0 <= it < 9
type Kind = Int where 0 <= it < 4
type Fill { one_end: Edge, other_end: Edge, kind: Kind }

// There are few of these, so that fills often meet and overlap.
const edges = [0, 1, 2, 3, 200, 201, 510, 511, 512]

fn blame_of(kind: Kind) -> Blame {
  if kind == 0 { return :one(:unreserved) }
  if kind == 1 { return :one(:register(1)) }

  shares: List<Share> = [
    Share { bits: 1, origin: :unreserved },
    Share { bits: 2, origin: :register(u8(kind)) },
  ]
  :several(Frozen.of(Breakdown { shares }))
}

test "a page keeps each word's blame, and takes space only where that changes" (fills: List<Fill>) {
  var blames = Blames.new(1), plain = List.filled(words_per_page, blame_of(0))
  for fill in fills {
    (from, to) =
      (edges[min(fill.one_end, fill.other_end)], edges[max(fill.one_end, fill.other_end)])
    if from == to { continue }

    blames.fill(0, from, to, blame_of(fill.kind), is_first: false)
    for slot in from..to { plain[slot] = blame_of(fill.kind) }

    var changes = 0
    for slot, blame in plain {
      expect blames.get(0, slot) == blame
      if slot > 0 and blame != plain[slot - 1] { changes += 1 }
    }

    expect blames.entry_count() <= changes
  }
}
