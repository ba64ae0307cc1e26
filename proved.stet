// Laws of a whole run, and of the shadow rules. This file is only here for its proofs.
import ./machine { Machine, Options }
import ./program { Program }
import ./word { Operation, Word, apply, compute, could_be }

// No bug comes and goes unreported: if a run gives no warning, then with any other garbage it takes
// as many steps, writes the same output and ends the same way.
pub fn a_quiet_run_ignores_garbage(
  program: Program,
  options: Options,
  garbage: u64,
  max_steps: Size,
) -> ProofOnly<Bool> {
  claim result

  var one = Machine.new(program, options)
  var other = Machine.new(program, Options { ..options, garbage })
  spec start = one
  spec other_start = other
  ending = status_or_fault(edit one, max_steps)
  other_ending = status_or_fault(edit other, max_steps)
  proof machine.fresh_machines_agree(program, options, garbage, start, other_start)
  proof if one.reported().is_empty() { machine.quiet_runs_agree(start, one, other_start, other) }

  proof_only(
    if one.reported().is_empty() {
      ending == other_ending and one.steps == other.steps and one.output == other.output
    }
  )
}

// Is none after a fault.
fn status_or_fault(edit tracked: Machine, max_steps: Size) -> machine.Status? {
  claim if result is none { tracked.has_crashed() }

  tracked.run(_ => {}, max_steps) catch _ { return none }
}

// No uncertainty is lost: a bit that's called set is the same whatever the garbage was.
pub proof fn set_bits_ignore_garbage(operation: Operation, a: Word, b: Word, x: u64, y: u64) {
  require could_be(a, x), could_be(b, y)

  claim could_be(apply(operation, a, b), compute(operation, x, y))

  word.each_rule_covers(operation, a, b, x, y)
}

// None is made up, either.
pub proof fn set_operands_give_a_set_result(operation: Operation, x: u64, y: u64) {
  claim apply(operation, Word { bits: x }, Word { bits: y })
    == Word { bits: compute(operation, x, y), unset: 0 }
}

pub proof fn a_known_zero_masks(a: Word, b: Word) {
  spec known_zeros = ~(a.bits | a.unset) | ~(b.bits | b.unset)

  claim (apply(:bit_and, a, b).unset & known_zeros) == 0
}

pub proof fn a_known_one_masks(a: Word, b: Word) {
  spec known_ones = (a.bits & ~a.unset) | (b.bits & ~b.unset)

  claim (apply(:bit_or, a, b).unset & known_ones) == 0
}
