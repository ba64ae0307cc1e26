// The rules for whom to name: each unset bit of a result goes in the share of just one origin.
//
// Where several origins reach a bit, these choose one, and suspects.stet keeps track of the rest.
import ./reach { moved_by }
import ./trials { Side, Trials }
import ./value { Origin, Share, Value }
import ./word { Operation, compute }

// `unset` is the shadow of the result.
pub inline fn in_calculation(operation: Operation, a: Value, b: Value, unset: u64) -> List<Share> {
  var blend = Blend { unclaimed: unset }
  blend.shares.reserve(2)  // Shares are large, and there are seldom more.
  either = a.word.unset | b.word.unset
  match operation {
    :bit_and | :bit_or | :bit_xor => blend.add_both(a, b, bits => bits)
    :add | :subtract => blend.add_both(a, b, bits => with_carries(bits, either))
    :multiply => blend.add_by_trial(operation, a, b, [:left, :right])
    :divide if b.word.is_known_power_of_two() => blend.add(a, bits => bits / b.word.bits)
    :remainder if b.word.is_known_power_of_two() => blend.add(a, bits => bits)
    :divide | :remainder => blend.add_by_trial(operation, a, b, [:right, :left])
    :shift_left | :shift_right | :shift_signed => {
      blend.add(a, bits => compute(operation, bits, b.word.bits))
      blend.add(b, bits => moved_by(bits, operation, a.word, b.word))
    }
    :equal | :less | :below => blend.add_both(a, b, bits => everything_if_top(bits, either))
  }

  blend.finish()
}

// For a `cmov` that garbage decides. The chosen value's unset bits keep their origins, and any
// others are the condition's doing.
pub fn in_choice(condition: Value, chosen: Value, passed_over: Value, unset: u64) -> List<Share> {
  var blend = Blend { unclaimed: unset }
  blend.add(chosen, bits => bits)

  // The other value may be a copy of the condition, and then its bits answer for themselves.
  blend.add(condition, bits => bits & passed_over.word.unset)
  blend.add(condition, bits => everything_if_top(bits, condition.word.unset))
  blend.finish()
}

// A carry out of one of `bits` answers for what's above it, up to the next of the `sources`.
fn with_carries(bits: u64, sources: u64) -> u64 {
  gaps = ~sources
  bits | (((((bits <<% 1) & gaps) +% gaps) ^ gaps) & gaps)
}

// The most significant unset bit can always swing a comparison that's open. A lower one may not.
fn everything_if_top(bits: u64, unset: u64) -> u64 {
  if bits.bit_width() == unset.bit_width() { word.all_bits } else { 0 }
}

// Deals out a result's unset bits among origins. The first to answer for a bit gets it.
type Blend { unclaimed: u64, shares: List<Share> = [] }

// `answers_for` takes some of the operand's unset bits, and returns the result's bits that their
// origin may be named for.
fn Blend.add(edit self, operand: Value, answers_for: fn(u64) -> u64) {
  if @unclaimed != 0 {
    operand.each_share((origin, bits) => @give(origin, answers_for(bits)))
  }
}

fn Blend.add_both(edit self, a: Value, b: Value, answers_for: fn(u64) -> u64) {
  @add(a, answers_for)
  @add(b, answers_for)
}

// Gives each origin the bits that it's seen to change.
fn Blend.add_by_trial(edit self, operation: Operation, a: Value, b: Value, order: [Side; 2]) {
  var tried = Trials.new(operation, a.word, b.word)
  for side in order {
    @add(if side is :left { a } else { b }, bits => tried.vary(side, bits))
  }

  // The other bits change rarely or never, so they're no reason to name another origin. Like a
  // carry, each goes with the nearest bit below it that did change, if there is one.
  var seen: u64 = 0
  for share in @shares { seen |= share.bits }
  for at in 0..@shares.size {
    @give(@shares[at].origin, with_carries(@shares[at].bits, seen))
  }

  if @shares.first() is some(share) { @give(share.origin, word.all_bits) }
  @add_both(a, b, _ => word.all_bits)
}

inline fn Blend.give(edit self, origin: Origin, offered: u64) {
  bits = offered & @unclaimed
  if bits == 0 { return }
  @unclaimed ^= bits
  match @shares.find_where(share => share.origin == origin) {
    some(at) => @shares[at].bits |= bits
    none => @shares.push(Share { bits, origin })
  }
}

inline fn Blend.finish(take self) -> List<Share> {
  if @unclaimed != 0 {
    panic("an unset bit of a result comes from an unset bit of an operand")
  }

  take @shares
}
