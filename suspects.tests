import random
import ./chain { Chain }
import ./sample_values { ann, random_value, swayed_by, unset_from }
import ./tracking { apply }
import ./value { Reservation }

fn suspected(value: Value, origin: Origin) -> u64 {
  value.suspects().first_where(suspect => suspect.origin == origin)?.bits else 0
}

test "an origin is a suspect for each bit that it can change, and no other that it isn't blamed for" (
  seed: u64,
) {
  var rng = random.new(seed)
  a = random_value(edit rng, 0)
  b = random_value(edit rng, 3)
  for operation in Operation.all {
    // These values have no bit that two origins reach.
    if a.has_suspects() or b.has_suspects() { continue }

    answer = apply(operation, a, b)
    for source in a.shares() + b.shares() {
      named = answer.shares().first_where(share => share.origin == source.origin)?.bits else 0
      expect suspected(answer, source.origin) == named | swayed_by(source.origin, operation, a, b)
    }
  }
}

// Block n, from one of a few makers.
fn block(n: Int, maker: Int) -> Origin {
  chain = Chain { returns: [u32(1 + maker % 2), 0, 0, 0, 0, 0, 0, 0] }
  :block(Reservation { instruction: u32(maker / 2), chain, address: u32(8 * n), size: u32(n) })
}

test "however many blocks are mixed, each bit has one suspect for each maker" {
  var rng = random.new(each(0..10)), total = unset_from(ann, word.all_bits)
  operation = each(Operation.bit_xor, :add, :multiply)
  for n in 0..300 {
    // The lowest bit is unset, or else a product would soon be a known zero.
    unset = (rng.next() & rng.next()) | 1
    total = apply(operation, unset_from(block(n, rng.below(4)), unset), total)
    :several(Breakdown { suspects: some(all), .. }) = total.blame else panic("origins have met")
    for place in 0..64 {
      expect all.count(suspect => ((suspect.bits >> place) & 1) == 1) <= 5
    }

    expect all.all(suspect => suspect.bits != 0) and suspected(total, ann) != 0
  }
}

test "a block stands for others of its maker only in bits that it reaches itself" {
  (low, high) = (unset_from(block(1, 0), 0x0f), unset_from(block(2, 0), 0xf0))
  mixed = apply(:bit_xor, apply(:bit_xor, unset_from(ann, 0xff), low), high)
  expect mixed.masked(0x10).suspects().map(suspect => suspect.origin) == [ann, block(2, 0)]
}
