// Laws of a whole run, and of the shadow rules. This file is only here for its proofs.
import ./machine { Machine, Options, Status }
import ./messages { Use }
import ./program { Program }
import ./reach { Calculation, Change }
import ./word { Operation, Word, apply, compute, could_be }

// No bug comes and goes unreported: if a run gives no warning, then with any other garbage it takes
// as many steps, writes the same output and ends the same way.
pub fn a_quiet_run_ignores_garbage(
  program: Program,
  options: Options,
  garbage: u64,
  max_steps: Size,
) -> Bool {
  claim result

  var one = Machine.new(program, options)
  var other = Machine.new(program, Options { ..options, garbage })
  spec start = one
  spec other_start = other
  outcome = outcome_of(edit one, max_steps)
  if not outcome.uses.is_empty() { return true }

  other_outcome = outcome_of(edit other, max_steps)
  proof machine.fresh_machines_agree(program, options, garbage, start, other_start)
  proof machine.quiet_runs_agree(start, one, other_start, other)
  outcome.status == other_outcome.status and one.steps == other.steps and one.output == other.output
}

// The status is none after a fault.
data Outcome { status: Status?, uses: List<Use> }

fn outcome_of(edit tracked: Machine, max_steps: Size) -> Outcome {
  // `warn` really is called for each use that the machine counts as told.
  claim tracked.told == (old tracked).told + result.uses
  claim if result.status is none { tracked.has_crashed() }

  var uses = List<Use>()
  status = tracked.run(warning => uses.push(warning.use), max_steps) catch _ {
    return Outcome { status: none, uses }
  }

  Outcome { status, uses }
}

data Stop { use: Use }

// `run` is only proved for the closures that it's given, so here's one that fails.
pub fn a_caller_may_stop_at_a_warning(edit tracked: Machine, max_steps: Size) {
  claim tracked.follows(old tracked)

  _ = tracked.run(warning => fail Stop { use: warning.use }, max_steps) catch _ { return }
}

// No uncertainty is lost: a bit that's called set is the same whatever the garbage was.
pub proof fn set_bits_ignore_garbage(operation: Operation, a: Word, b: Word, x: u64, y: u64) {
  require could_be(a, x), could_be(b, y)

  claim could_be(apply(operation, a, b), compute(operation, x, y))

  word.each_rule_covers(operation, a, b, x, y)
}

// Nor is a source lost: other garbage in some of an operand's bits changes only the bits that they
// reach. Products, divisions and shifts by an unset amount are left to tests.
pub proof fn garbage_stays_within_reach(operation: Operation, a: Word, b: Word, change: Change) {
  require operation is not :multiply | :divide | :remainder
  require if operation is :shift_left | :shift_right | :shift_signed { b.unset == 0 }
  require change.fits(a, b)

  spec given = Calculation { operation, a, b, unset: apply(operation, a, b).unset }
  claim reach.is_within(change.effect(operation), given.reach(change.side, change.bits))

  reach.each_rule_covers(given, change)
}

// No uncertainty is made up.
pub proof fn set_operands_give_a_set_result(operation: Operation, x: u64, y: u64) {
  claim apply(operation, Word { bits: x }, Word { bits: y })
    == Word { bits: compute(operation, x, y), unset: 0 }
}

pub proof fn a_known_zero_masks(a: Word, b: Word) {
  spec known_zeros = ~(a.bits | a.unset) | ~(b.bits | b.unset)

  claim (apply(:bit_and, a, b).unset & known_zeros) == 0
}

pub proof fn a_known_one_masks(a: Word, b: Word) {
  spec known_ones = (a.bits & ~a.unset) | (b.bits & ~b.unset)

  claim (apply(:bit_or, a, b).unset & known_ones) == 0
}

// No branch is called open in vain: some garbage makes its comparison true, and other garbage
// false.
pub proof fn an_unset_comparison_could_go_either_way(comparison: Operation, a: Word, b: Word) {
  require comparison is :equal | :less | :below, apply(comparison, a, b).unset != 0

  claim could_give(comparison, a, b, 1) and could_give(comparison, a, b, 0)

  if comparison is :equal {
    same = a.lowest() | b.lowest()
    gives(comparison, a, b, same, same, 1)
    gives(comparison, a, b, same ^ a.unset, same ^ (b.unset & ~a.unset), 0)
  } else {
    sign: u64 = if comparison is :less { word.sign_bit } else { 0 }
    (least_a, least_b) = (a.lowest() | (a.unset & sign), b.lowest() | (b.unset & sign))
    gives(comparison, a, b, least_a, least_b ^ b.unset, 1)
    gives(comparison, a, b, least_a ^ a.unset, least_b, 0)
  }
}

spec fn could_give(operation: Operation, a: Word, b: Word, answer: u64) -> Bool {
  any x: u64 {
    any y: u64 {
      could_be(a, x) and could_be(b, y) and compute(operation, x, y) == answer
    }
  }
}

proof fn gives(operation: Operation, a: Word, b: Word, x: u64, y: u64, answer: u64) {
  require could_be(a, x), could_be(b, y), compute(operation, x, y) == answer

  claim could_give(operation, a, b, answer)
}
