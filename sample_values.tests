// Values for the tests of private modules, which tests/helpers.tests can't see.
import ./value { Origin, Value }
import ./word { Word }

pub fn unset_from(origin: Origin, unset: u64, bits: u64 = 0) -> Value {
  Value { word: Word { bits, unset }, blame: :one(origin) }
}
