// A word that also knows where each of its unset bits came from.
import ./chain { Chain }
import ./reach { Calculation, moved_by }
import ./suspects
import ./trials { Side, Trials }
import ./word { Operation, Word, compute }

// One execution of an instruction that reserved memory. It holds all that a warning needs, so
// there's no table of past frames and blocks to grow as a program runs.
pub data Reservation { instruction: u32, chain: Chain, address: u32, size: u32 }

pub type Origin = register(u8) | unreserved | frame(Reservation) | block(Reservation)

// The unset bits that a warning would name an origin for. No two shares of a word overlap.
pub data Share { bits: u64, origin: Origin }

// The unset bits that an origin may reach, whether or not it's named for them. Suspects can
// overlap.
pub data Suspect { bits: u64, origin: Origin }

pub type Blame = one(Origin) | several(Frozen<Breakdown>)

// The shares cover all of a word's unset bits. It has suspects too only if origins with different
// makers have met in a bit, since otherwise the shares say it all.
pub data Breakdown { shares: List<Share>, suspects: Frozen<List<Suspect>>? = none }

// The blame means nothing for bits that are set.
pub data Value { word: Word, blame: Blame }

pub fn Value.known(bits: u64) -> Value { Value { word: Word { bits }, blame: :one(:unreserved) } }

// The value's unset bits, grouped by where they came from.
pub fn Value.shares(self) -> List<Share> {
  var blend = Blend { unclaimed: @word.unset }
  blend.add(self, bits => bits)
  take blend.shares
}

pub inline fn Value.each_share(self, visit: fn(Origin, u64)) {
  if @word.unset == 0 { return }
  match @blame {
    :one(origin) => visit(origin, @word.unset)
    :several(breakdown) => for share in breakdown.shares {
      bits = share.bits & @word.unset
      if bits != 0 { visit(share.origin, bits) }
    }
  }
}

pub inline fn Value.has_suspects(self) -> Bool {
  @word.unset != 0 and @blame is :several(Breakdown { suspects: some(_), .. })
}

// The origins of its shares, and then any others that may reach its unset bits. Each is listed
// once, with all the bits that it may reach.
pub fn Value.suspects(self) -> List<Suspect> {
  var reached = Map<Origin, u64>()
  @each_share((origin, bits) => { reached[origin] = bits })
  if @blame is :several(Breakdown { suspects: some(all), .. }) {
    for suspect in all.value {
      bits = suspect.bits & @word.unset
      if bits != 0 { reached.get_or_insert(suspect.origin, 0) |= bits }
    }
  }

  reached.map((origin, bits) => Suspect { bits, origin })
}

// An operand's suspects for a result. `reach` takes some of its unset bits, and returns the
// result's bits that they may change.
fn Value.suspects_after(self, reach: fn(u64) -> u64) -> List<Suspect> {
  :several(Breakdown { suspects: some(all), .. }) = @blame
    else return suspects.of(@shares()
      .map(share => Suspect { bits: reach(share.bits), origin: share.origin }))

  // Neighbors often have the same bits.
  var found = copy all.value, bits: u64 = 0, reached: u64 = 0, has_changed = false
  for edit suspect in found {
    if suspect.bits != bits {
      bits = suspect.bits
      reached = if (bits & @word.unset) == 0 { 0 } else { reach(bits & @word.unset) }
      if reached != bits { has_changed = true }
    }

    suspect.bits = reached
  }

  if has_changed { suspects.of(found) } else { found }
}

// Keeps the bits in the mask, and makes the others known zeros.
pub fn Value.masked(take self, mask: u64) -> Value {
  Value { word: Word { bits: @word.bits & mask, unset: @word.unset & mask }, blame: take @blame }
}

pub inline fn Value.shifted(take self, shift: Operation, places: Int) -> Value {
  proved require 0 <= places < 64 and shift is :shift_left | :shift_right
  claim result.word
    == if shift is :shift_left { @word.raised(places) } else { @word.lowered(places) }

  if places == 0 { return self }
  if @blame is :several(_) { return apply(shift, self, Value.known(u64(places))) }

  moved = Word {
    bits: compute(shift, @word.bits, u64(places)),
    unset: compute(shift, @word.unset, u64(places)),
  }

  Value { word: moved, blame: take @blame }
}

pub inline fn apply(operation: Operation, a: Value, b: Value) -> Value {
  // Origins never change what's computed, or which bits are unset.
  claim result.word == word.apply(operation, a.word, b.word)

  answer = word.apply(operation, a.word, b.word)
  if answer.unset == 0 { return Value.known(answer.bits) }

  // Nearly always there's just one origin.
  if a.blame is :one(origin) and (b.word.unset == 0 or b.blame is :one(other) and other == origin) {
    return Value { word: answer, blame: :one(origin) }
  }

  if a.word.unset == 0 and b.blame is :one(origin) {
    return Value { word: answer, blame: :one(origin) }
  }

  Value { word: answer, blame: trace_blame(operation, a, b, answer.unset) }
}

// The chosen value's unset bits keep their origins, and any others are the condition's doing.
// `swayed` has the bits that the condition can change, other than by being one of the values.
pub fn choose(condition: Value, kept: Value, offered: Value, swayed: u64) -> Value {
  claim result.word == word.choose(condition.word, kept.word, offered.word)

  answer = word.choose(condition.word, kept.word, offered.word)
  chosen = if condition.word.bits == 0 { kept } else { offered }
  is_decided = condition.word.unset == 0 or condition.word.lowest() != 0
  if is_decided or answer.unset == 0 { return Value { word: answer, blame: chosen.blame } }

  if condition.blame is :one(origin)
      and kept.is_only_from(origin)
      and offered.is_only_from(origin) {
    return Value { word: answer, blame: :one(origin) }
  }

  var blend = Blend { unclaimed: answer.unset }
  blend.add(chosen, bits => bits)

  // The other value may be a copy of the condition, and then its bits answer for themselves.
  blend.add(condition, bits => bits & (kept.word.unset | offered.word.unset))
  blend.add(condition, bits => everything_if_top(bits, condition.word.unset))
  in_values =
    suspects.merged(kept.suspects_after(bits => bits), offered.suspects_after(bits => bits))
  in_condition = condition.suspects_after(_ => swayed & answer.unset)
  Value {
    word: answer,
    blame: blend.blame_with(suspects.merged(in_values, in_condition), kept, offered),
  }
}

fn Value.is_only_from(self, origin: Origin) -> Bool {
  @word.unset == 0 or @blame is :one(only) and only == origin
}

// Blames each unset bit of a result on an unset bit that reaches it. If several do, one is chosen,
// and all are kept as suspects.
fn trace_blame(operation: Operation, a: Value, b: Value, unset: u64) -> Blame {
  var blend = Blend { unclaimed: unset }
  blend.shares.reserve(2)  // Shares are large, and there are seldom more.
  either = a.word.unset | b.word.unset
  match operation {
    :bit_and | :bit_or | :bit_xor => blend.add_both(a, b, bits => bits)
    :add | :subtract => blend.add_both(a, b, bits => with_carries(bits, either))
    :multiply => blend.add_by_trial(operation, a, b, [:left, :right])
    :divide if b.word.is_known_power_of_two() => blend.add(a, bits => bits / b.word.bits)
    :remainder if b.word.is_known_power_of_two() => blend.add(a, bits => bits)
    :divide | :remainder => blend.add_by_trial(operation, a, b, [:right, :left])
    :shift_left | :shift_right | :shift_signed => {
      blend.add(a, bits => compute(operation, bits, b.word.bits))
      blend.add(b, bits => moved_by(bits, operation, a.word, b.word))
    }
    :equal | :less | :below => blend.add_both(a, b, bits => everything_if_top(bits, either))
  }

  given = Calculation { operation, a: a.word, b: b.word, unset }
  if not a.has_suspects() and not b.has_suspects() and stay_apart(given, blend.shares) {
    return blend.blame()
  }

  in_a = a.suspects_after(bits => given.reach(:left, bits))
  in_b = b.suspects_after(bits => given.reach(:right, bits))
  blend.blame_with(suspects.merged(in_a, in_b), a, b)
}

// A quick test that each bit of a result is reached by just the origin whose share it's in.
inline fn stay_apart(given: Calculation, shares: [Share]) -> Bool {
  Calculation { operation, a, b, unset } = given
  match operation {
    :bit_and | :bit_or | :bit_xor => (a.unset & b.unset) == 0
    :add if (a.highest() & b.highest()) == 0 => true

    // A carry can't get past a bit of the result that's set.
    :add | :subtract => (a.unset & b.unset) == 0
      and shares.all(share => ((share.bits <<% 1) & unset & ~share.bits) == 0)
    :shift_left | :shift_right | :shift_signed => b.unset == 0
    :multiply | :divide | :remainder => b.is_known_power_of_two()
    :equal | :less | :below => false
  }
}

// A carry out of one of `bits` answers for what's above it, up to the next of the `sources`.
fn with_carries(bits: u64, sources: u64) -> u64 {
  gaps = ~sources
  bits | (((((bits <<% 1) & gaps) +% gaps) ^ gaps) & gaps)
}

// The most significant unset bit can always swing a comparison that's open. A lower one may not.
fn everything_if_top(bits: u64, unset: u64) -> u64 {
  if bits.bit_width() == unset.bit_width() { word.all_bits } else { 0 }
}

// Deals out a result's unset bits among origins. The first to answer for a bit gets it.
type Blend { unclaimed: u64, shares: List<Share> = [] }

// `answers_for` takes some of the operand's unset bits, and returns the result's bits that their
// origin may be named for.
fn Blend.add(edit self, operand: Value, answers_for: fn(u64) -> u64) {
  if @unclaimed != 0 {
    operand.each_share((origin, bits) => @give(origin, answers_for(bits)))
  }
}

fn Blend.add_both(edit self, a: Value, b: Value, answers_for: fn(u64) -> u64) {
  @add(a, answers_for)
  @add(b, answers_for)
}

// Gives each origin the bits that it's seen to change.
fn Blend.add_by_trial(edit self, operation: Operation, a: Value, b: Value, order: [Side; 2]) {
  var tried = Trials.new(operation, a.word, b.word)
  for side in order {
    @add(if side is :left { a } else { b }, bits => tried.vary(side, bits))
  }

  // The other bits change rarely or never, so they're no reason to name another origin. Like a
  // carry, each goes with the nearest bit below it that did change, if there is one.
  var seen: u64 = 0
  for share in @shares { seen |= share.bits }
  for at in 0..@shares.size {
    @give(@shares[at].origin, with_carries(@shares[at].bits, seen))
  }

  if @shares.first() is some(share) { @give(share.origin, word.all_bits) }
  @add_both(a, b, _ => word.all_bits)
}

fn Blend.give(edit self, origin: Origin, offered: u64) {
  bits = offered & @unclaimed
  if bits == 0 { return }
  @unclaimed ^= bits
  match @shares.find_where(share => share.origin == origin) {
    some(at) => @shares[at].bits |= bits
    none => @shares.push(Share { bits, origin })
  }
}

inline fn Blend.check_complete(self) {
  if @unclaimed != 0 {
    panic("an unset bit of a result comes from an unset bit of an operand")
  }
}

fn Blend.blame(take self) -> Blame {
  @check_complete()
  if @shares.size == 1 { return :one(@shares[0].origin) }
  :several(Frozen.of(Breakdown { shares: take @shares }))
}

// The same for a result that these suspects reach.
fn Blend.blame_with(take self, take all: List<Suspect>, a: Value, b: Value) -> Blame {
  @check_complete()

  // A trial may blame a bit on an origin that can't reach it, and that mustn't displace one that
  // can.
  for share in @shares {
    suspects.add(edit all, Suspect { bits: share.bits, origin: share.origin })
  }

  if not suspects.overlap(all) { return @blame() }

  // A running total soon has all of its suspects, and then its stored copies can share one list.
  shared = a.list_like(all) else b.list_like(all) else Frozen.of(all)
  :several(Frozen.of(Breakdown { shares: take @shares, suspects: shared }))
}

fn Value.list_like(self, all: [Suspect]) -> Frozen<List<Suspect>>? {
  if @blame is :several(Breakdown { suspects: some(own), .. }) and own.value == all {
    own
  } else {
    none
  }
}
