import random { Rng }
import ./tests/helpers { all_garbage, pick, random_garbage, single_bits }

fn calculation(operation: Operation, a: Word, b: Word) -> Calculation {
  Calculation { operation, a, b, unset: word.apply(operation, a, b).unset }
}

// The result's bits that change when `flips` do, with this garbage in the operands.
fn Calculation.changes(self, side: Side, flips: u64, garbage: [u64; 2]) -> u64 {
  var operands = [@a.bits ^ (garbage[0] & @a.unset), @b.bits ^ (garbage[1] & @b.unset)]
  before = compute(@operation, operands[0], operands[1])
  operands[Int(side)] ^= flips
  before ^ compute(@operation, operands[0], operands[1])
}

fn Calculation.unset_on(self, side: Side) -> u64 {
  if side is :left { @a.unset } else { @b.unset }
}

// Its bits crowd at the bottom or the top, so that those of two words meet.
fn word_with_few_unset(edit rng: Rng, width: Int, turn: Int) -> Word {
  var unset: u64 = 0
  for _ in 0..rng.below(5) { unset |= u64(1) << rng.below(width) }
  bits = rng.next() >> (64 - width)
  Word {
    bits: (if rng.chance(0.2) { ~bits } else { bits }).rotate_left(turn),
    unset: unset.rotate_left(turn),
  }
}

test "a few unset bits reach just the bits that they can change" {
  var rng = random.new(each(0..600))
  (width, turn) = (pick(edit rng, [3, 5, 8, 64]), pick(edit rng, [0, 0, 59]))
  (a, b) = (word_with_few_unset(edit rng, width, turn), word_with_few_unset(edit rng, width, turn))
  for operation in Operation.all {
    given = calculation(operation, a, b)
    for side in Side.all {
      bits = given.unset_on(side) & rng.next()
      var changed: u64 = 0
      for bit in single_bits(bits) {
        for left in all_garbage(a.unset) {
          for right in all_garbage(b.unset) { changed |= given.changes(side, bit, [left, right]) }
        }
      }

      expect given.reach(side, bits) == changed
    }
  }
}

fn random_field(edit rng: Rng) -> u64 {
  (all_bits >> pick(edit rng, [0, 32, 48, 56, 60, 63])) <<% pick(edit rng, [0, 0, 1, 8, 30])
}

test "many unset bits change no bit that they don't reach" {
  var rng = random.new(each(0..1000))
  words = List.filled_by(2, _ => Word {
    bits: rng.next() & random_field(edit rng),
    unset: if rng.chance(0.3) { 0 } else { random_field(edit rng) | random_field(edit rng) },
  })

  for operation in Operation.all {
    given = calculation(operation, words[0], words[1])
    for side in Side.all {
      bits = given.unset_on(side) & random_field(edit rng)
      reached = given.reach(side, bits)
      for _ in 0..20 {
        garbage = [random_garbage(edit rng), random_garbage(edit rng)]
        expect (given.changes(side, bits & random_garbage(edit rng), garbage) & ~reached) == 0
      }
    }
  }
}

test "in a product or a division, a field doesn't reach bits that are far from it" {
  (operation, by, field, reached) = each(
    (Operation.multiply, u64(256), u64(0xff), u64(0xff00)),
    (:multiply, 6, 0xff, 0x7fe),
    (:multiply, 6, 0xff << 32, 0x7fe << 32),
    (:divide, 16, 0xff, 0xf),
    (:remainder, 1 << 50, 0xff, 0xff),
    (:remainder, 3 << 8, 0xff, 0xff),
    (:remainder, 3 << 8, 0xff << 32, 0x300),
    (:remainder, (1 << 50) + 1, 0xff, 0xff),
  )

  fields = Word { bits: 0, unset: 0xff_0000_00ff }
  expect calculation(operation, fields, Word { bits: by }).reach(:left, field) == reached
}
