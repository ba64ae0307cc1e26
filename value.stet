// A word that also knows where each of its unset bits came from.
//
// This has just the types, and ways to read them. tracking.stet computes with them.
import ./chain { Chain }
import ./word { Word }

// One execution of an instruction that reserved memory. It holds all that a warning needs, so
// there's no table of past frames and blocks to grow as a program runs.
pub data Reservation { instruction: u32, chain: Chain, address: u32, size: u32 }

pub type Origin = register(u8) | unreserved | frame(Reservation) | block(Reservation)

// The unset bits that a warning would name an origin for. No two shares of a word overlap.
pub data Share { bits: u64, origin: Origin }

// The unset bits that an origin may reach, whether or not it's named for them. Suspects can
// overlap.
pub data Suspect { bits: u64, origin: Origin }

pub type Blame = one(Origin) | several(Frozen<Breakdown>)

// The shares cover all of a word's unset bits. It has suspects too only if origins with different
// makers have met in a bit, since otherwise the shares say it all.
pub data Breakdown { shares: List<Share>, suspects: Frozen<List<Suspect>>? = none }

pub inline fn Blame.of(take shares: List<Share>, take suspects: Frozen<List<Suspect>>?) -> Blame {
  if suspects is none and shares is [only] { return :one(only.origin) }
  :several(Frozen.of(Breakdown { shares, suspects }))
}

// The blame means nothing for bits that are set.
pub data Value { word: Word, blame: Blame }

pub fn Value.known(bits: u64) -> Value { Value { word: Word { bits }, blame: :one(:unreserved) } }

// The value's unset bits, grouped by where they came from.
pub fn Value.shares(self) -> List<Share> {
  var found = List<Share>()
  @each_share((origin, bits) => found.push(Share { bits, origin }))
  found
}

pub inline fn Value.each_share(self, visit: fn(Origin, u64)) {
  if @word.unset == 0 { return }
  match @blame {
    :one(origin) => visit(origin, @word.unset)
    :several(breakdown) => for share in breakdown.shares {
      bits = share.bits & @word.unset
      if bits != 0 { visit(share.origin, bits) }
    }
  }
}

pub fn Value.is_only_from(self, origin: Origin) -> Bool {
  @word.unset == 0 or @blame is :one(only) and only == origin
}

pub inline fn Value.has_suspects(self) -> Bool {
  @word.unset != 0 and @blame is :several(Breakdown { suspects: some(_), .. })
}

// The origins of its shares, and then any others that may reach its unset bits. Each is listed
// once, with all the bits that it may reach.
pub fn Value.suspects(self) -> List<Suspect> {
  var found = List<Suspect>()
  @each_share((origin, bits) => found.push(Suspect { bits, origin }))
  :several(Breakdown { suspects: some(all), .. }) = @blame else return found

  named_count = found.size
  found.reserve(all.size)
  for suspect in all.value {
    bits = suspect.bits & @word.unset
    if bits == 0 { continue }
    match found[..named_count].find_where(named => named.origin == suspect.origin) {
      some(at) => found[at].bits |= bits
      none => found.push(Suspect { ..suspect, bits })
    }
  }

  found
}

// Keeps the bits in the mask, and makes the others known zeros.
pub fn Value.masked(take self, mask: u64) -> Value {
  Value { word: Word { bits: @word.bits & mask, unset: @word.unset & mask }, blame: take @blame }
}
