// Finds out which bits of a result some unset bits can change, by trying other garbage in them.
//
// No rule can tell that for a product or a division, short of factoring. What a trial sees is
// certain, but with many unset bits, the trials may miss a change that's rare.
import random
import ./word { Operation, Word, all_bits, compute }

// With up to this many unset bits in the operands, all garbage is tried.
const few_bits = 8

// Each has the bits to flip in the two operands. Carries run furthest at the extremes.
const samples: List<[u64; 2]> = {
  var rng = random.new(0)
  var flips: List<[u64; 2]> = [[all_bits, 0], [0, all_bits], [all_bits, all_bits]]
  while flips.size < 1 << few_bits { flips.push([rng.next(), rng.next()]) }
  flips
}

pub type Side = left | right

// Each trial starts with its own garbage, and once every unset bit has been varied, all have the
// same. So wherever their first answers differ, one of the calls of `vary` sees a change.
pub type Trials { operation: Operation, trials: List<Trial> }

type Trial { operands: [u64; 2], flips: [u64; 2], answer: u64 }

pub fn Trials.new(operation: Operation, a: Word, b: Word) -> Trials {
  choices = if have_few_unset(a, b) { every_flip([a.unset, b.unset]) } else { samples }
  trials = choices.map(flips => {
    operands = [a.highest() ^ (flips[0] & a.unset), b.highest() ^ (flips[1] & b.unset)]
    Trial { operands, flips, answer: compute(operation, operands[0], operands[1]) }
  })

  Trials { operation, trials }
}

// Tries other garbage in some of an operand's unset bits. Returns the result's bits that change.
pub fn Trials.vary(edit self, side: Side, bits: u64) -> u64 {
  var changed: u64 = 0
  for edit trial in @trials {
    trial.operands[Int(side)] ^= trial.flips[Int(side)] & bits
    answer = compute(@operation, trial.operands[0], trial.operands[1])
    changed |= answer ^ replace(edit trial.answer, answer)
  }

  changed
}

// Every bit of a result that some of an operand's unset bits can change, or none if there's too
// much garbage to try it all.
pub fn all_changed_by(operation: Operation, a: Word, b: Word, side: Side, bits: u64) -> u64? {
  if not have_few_unset(a, b) { return none }

  var changed: u64 = 0
  for flips in every_flip([a.unset, b.unset]) {
    var operands = [a.bits ^ flips[0], b.bits ^ flips[1]]
    answer = compute(operation, operands[0], operands[1])
    operands[Int(side)] &= ~bits
    changed |= answer ^ compute(operation, operands[0], operands[1])
  }

  changed
}

fn have_few_unset(a: Word, b: Word) -> Bool {
  a.unset.count_ones() + b.unset.count_ones() <= few_bits
}

fn every_flip(unset: [u64; 2]) -> List<[u64; 2]> {
  rights = subsets(unset[1])
  var flips = List<[u64; 2]>()
  for left in subsets(unset[0]) {
    for right in rights { flips.push([left, right]) }
  }

  flips
}

fn subsets(mask: u64) -> List<u64> {
  var found: List<u64> = [0], subset = mask
  while subset != 0 {
    decreases subset

    found.push(subset)
    subset = (subset - 1) & mask
  }

  found
}
