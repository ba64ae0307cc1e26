// Computes with values. A result gets its bits and its shadow from word.stet, its shares from
// naming.stet, and its suspects from suspects.stet.
import ./naming
import ./suspects { Offer }
import ./value { Blame, Value }
import ./word { Operation, Word, compute }

pub inline fn apply(operation: Operation, a: Value, b: Value) -> Value {
  // Origins never change what's computed, or which bits are unset.
  claim result.word == word.apply(operation, a.word, b.word)

  answer = word.apply(operation, a.word, b.word)
  if answer.unset == 0 { return Value.known(answer.bits) }

  // Nearly always there's just one origin.
  if a.blame is :one(origin) and (b.word.unset == 0 or b.blame is :one(other) and other == origin) {
    return Value { word: answer, blame: :one(origin) }
  }

  if a.word.unset == 0 and b.blame is :one(origin) {
    return Value { word: answer, blame: :one(origin) }
  }

  Value { word: answer, blame: blame_for(operation, a, b, answer.unset) }
}

fn blame_for(operation: Operation, a: Value, b: Value, unset: u64) -> Blame {
  shares = naming.in_calculation(operation, a, b, unset)
  meeting = suspects.in_calculation(operation, a, b, unset, shares)
  Blame.of(shares, meeting)
}

pub inline fn shifted(take given: Value, shift: Operation, places: Int) -> Value {
  proved require 0 <= places < 64 and shift is :shift_left | :shift_right
  claim result.word
    == if shift is :shift_left { given.word.raised(places) } else { given.word.lowered(places) }

  if places == 0 { return given }
  if given.blame is :several(_) { return apply(shift, given, Value.known(u64(places))) }

  moved = Word {
    bits: compute(shift, given.word.bits, u64(places)),
    unset: compute(shift, given.word.unset, u64(places)),
  }

  Value { word: moved, blame: take given.blame }
}

// What a `cmov` gives.
pub fn choose(condition: Value, kept: Value, offered: Value, offer: Offer) -> Value {
  claim result.word == word.choose(condition.word, kept.word, offered.word)

  answer = word.choose(condition.word, kept.word, offered.word)
  chosen = if condition.word.bits == 0 { kept } else { offered }
  is_decided = condition.word.unset == 0 or condition.word.lowest() != 0
  if is_decided or answer.unset == 0 { return Value { word: answer, blame: chosen.blame } }

  if condition.blame is :one(origin)
      and kept.is_only_from(origin)
      and offered.is_only_from(origin) {
    return Value { word: answer, blame: :one(origin) }
  }

  passed_over = if condition.word.bits == 0 { offered } else { kept }
  shares = naming.in_choice(condition, chosen, passed_over, answer.unset)
  meeting = suspects.in_choice(condition, kept, offered, offer, answer.unset, shares)
  Value { word: answer, blame: Blame.of(shares, meeting) }
}
