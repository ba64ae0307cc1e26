// Conditional moves, as a user would meet them. A " / " separates lines here.
import bittracker { Options, Report, Source, Warning, Word }
import ./helpers { output_of, run_quietly, start, warnings_of }

// The line of each warning, and its sources.
fn warnings(source: Str, garbage: u64 = 0) -> List<(Int, List<Source>)> {
  warnings_of(source, Options { garbage })
    .map(warning => (warning.site.place.line, warning.sources))
}

test "a maximum takes the same steps either way" {
  (first, greater) = each((3, 9), (12, 12))
  machine = run_quietly("mov r1, {first} / mov r2, 9 / lt r3, r1, r2 / cmov r1, r3, r2 / print r1")
  expect machine.output.utf8_lossy() == "{greater}\n" and machine.steps == 6
}

test "all 64 bits of the condition count" {
  expect output_of(
    "mov r1, 5 / cmov r1, 0x100000000, 6 / print r1 / cmov r1, -1, 7 / print r1 / cmov r1, 0, 8 / print r1"
  ) == "6\n7\n7\n"
  expect output_of("mov r1, 5 / cmov r1, {u64(1) << each(0..64)}, 6 / print r1") == "6\n"
}

test "an operand may be sp, a label or the same register as another" {
  expect output_of("mov r1, 2 / cmov r1, r1, sp / cmov r1, r1, r1 / print r1") == "1052672\n"
  expect output_of(
    "mov r1, slow / cmov r1, 1, fast / jump r1 / slow: print 0 / halt / fast: print 1"
  ) == "1\n"
  expect output_of("top: cmov r1, sp, 4 / cmov r1, top, 5 / print r1") == "4\n"
}

test "an unset value that's replaced or passed over does no harm" {
  expect output_of("mov r1, 4 / cmov r1, 0, r2 / print r1 / cmov r3, 1, 5 / print r3") == "4\n5\n"
}

test "an unset value that's chosen arrives with its origin" {
  var machine = start("alloc r1, 8 / load8 r2, [r1] / mov r3, 0 / cmov r3, 1, r2 / print r3")
  var report = Report.new()
  expect machine.run(warning => report.add(warning)) == :halted
  expect machine.output.utf8_lossy() == "0\n"
  expect "{report}" == """
    1x, first at step 5: output depends on unset bits at line 5 (`print r3`)
      from the 8-byte block at 0x101000, made at line 1 (`alloc r1, 8`)
    warnings: 1, suppressed: 0, findings: 1
    """
}

test "an unset value that's kept stays unset" {
  var machine = start("cmov r4, 0, 1 / print r4")
  expect machine.run(_ => {}) == :halted and machine.output.utf8_lossy() == "0\n"
  expect warnings("cmov r4, 0, 1 / print r4") == [(2, [:register(4)])]
}

test "a known one decides a condition, whatever its other bits are" {
  expect output_of("or r2, r2, {u64(1) << each(0..64)} / cmov r1, r2, 6 / print r1") == "6\n"
}

test "a choice that garbage makes is reported where it's used, and blamed on the condition" {
  garbage = each(0, u64.max_value())
  choice = "and r2, r9, {u64(1) << each(0..64)} / mov r1, 4 / cmov r1, r2, 6"
  expect run_quietly(choice, Options { garbage }).register(1)
    == Word { bits: if garbage == 0 { 4 } else { 6 }, unset: 2 }
  for use in ["print r1", "beq r1, 4, end / end:", "load1 r3, [r1]"] {
    expect warnings("{choice} / {use}", garbage) == [(4, [:register(9)])]
  }
}

test "bits that both values agree on stay set, whatever the condition" {
  expect output_of("mov r1, 7 / cmov r1, r2, 7 / print r1") == "7\n"
  expect output_of("mov r1, 0x107 / cmov r1, r2, 0x207 / out r1") == "\u{7}"
}

test "when garbage chooses, an unset bit is blamed on the chosen value or else on the condition" {
  (garbage, if_old, if_new) = each((u64(0), 1, 2), (1, 2, 3))
  expect warnings("cmov r1, r2, 5 / print r1", garbage) == [(2, [:register(if_old)])]
  expect warnings("mov r1, 5 / cmov r1, r2, r3 / print r1", garbage) == [(3, [:register(if_new)])]
}

const two_origins = "and r8, r8, 1 / and r9, r9, 256 / or r2, r8, r9"

test "of a condition's origins, the most significant is named" {
  expect warnings("{two_origins} / mov r1, 0 / cmov r1, r2, 1 / print r1") == [(6, [:register(9)])]
}

test "a value that's also the condition isn't blamed on a neighbor in it" {
  (offered, garbage) = (each("r2", "r3"), each(u64(0), 1, 256))
  choice = "{two_origins} / mov r3, r2 / mov r1, 0 / cmov r1, r2, {offered}"
  expect warnings("{choice} / out r1", garbage) == [(7, [:register(8)])]
}

test "a register that's two of the operands holds the same garbage in both" {
  expect output_of("cmov r1, r1, 0 / print r1") == "0\n"
  expect output_of("and r2, r2, 8 / mov r1, 8 / cmov r1, r2, r2 / print r1") == "8\n"
  expect warnings("cmov r1, r2, r1 / print r1") == [(2, [:register(1)])]
  expect warnings("{two_origins} / cmov r2, r2, r2 / out r2") == [(5, [:register(8)])]
}

// An unset bit of r0, r1 or r2. The first of a list of them comes from r4, the next from r5, and so
// on.
data UnsetBit { register: Int, mask: u64 }

// What `cmov r0, condition, offered` gives, for each way of flipping the unset bits.
fn all_answers(held: [u64; 3], unset: [UnsetBit], condition: Int, offered: Int) -> List<u64> {
  List.filled_by(1 << unset.size, flips => {
    var numbers = copy held
    for n, bit in unset {
      if ((flips >> n) & 1) == 1 { numbers[bit.register] ^= bit.mask }
    }

    if numbers[condition] != 0 { numbers[offered] } else { numbers[0] }
  })
}

// The bits of the answer that unset bit number n changes, for some garbage in the others.
fn swayed_by(n: Int, answers: [u64]) -> u64 {
  var swayed: u64 = 0
  for flips, answer in answers { swayed |= answer ^ answers[flips ^ (1 << n)] }
  swayed
}

fn check_choice(words: [Word; 3], masks: [u64], condition: Int, offered: Int) {
  var source = "", unset = List<UnsetBit>()
  for register, word in words {
    source.add("mov r{register}, {word.bits}\n")
    for mask in masks.filter(each => (word.unset & each) != 0) {
      source.add("and r3, r{4 + unset.size}, {mask}\nxor r{register}, r{register}, r3\n")
      unset.push(UnsetBit { register, mask })
    }
  }

  source.add("cmov r0, r{condition}, r{offered}\n")
  for mask in masks { source.add("and r3, r0, {mask}\nprint r3\n") }
  var machine = start(source, Options { stack_size: 0, heap_size: 0 })
  var found = List<Warning>()
  expect machine.run(warning => found.push(warning)) == :halted

  answers = all_answers([words[0].bits, words[1].bits, words[2].bits], unset, condition, offered)
  var changeable: u64 = 0
  for answer in answers { changeable |= answer ^ answers[0] }
  expect machine.register(0) == Word { bits: answers[0], unset: changeable }
  expect machine.register(1) == words[1] and machine.register(2) == words[2]

  open_masks = masks.filter(mask => (changeable & mask) != 0)
  expect found.size == open_masks.size
  for at, warning in found {
    expect warning.sources is [:register(origin)]
      and (swayed_by(origin - 4, answers) & open_masks[at]) != 0
  }
}

// Each way for the operands to share registers.
const sharings: List<(Int, Int)> = [(1, 2), (0, 2), (1, 0), (1, 1), (0, 0)]

// The word has two binary digits of `n` for each of the masks.
fn word_in(masks: [u64], n: Int) -> Word {
  var word = Word { bits: 0 }
  for at, mask in masks {
    if ((n >> (2 * at)) & 1) == 1 { word.bits |= mask }
    if ((n >> (2 * at)) & 2) == 2 { word.unset |= mask }
  }

  word
}

test "just the bits that garbage can change are unset, and each is blamed on a bit that can" {
  (condition, offered) = each(sharings)
  (first, masks) = (each(0..16), [u64(1), 1 << 63])
  for n in 0..256 {
    words = [word_in(masks, first), word_in(masks, n % 16), word_in(masks, n / 16)]
    check_choice(words, masks, condition, offered)
  }
}

test "the same goes for four bits in any places" (picks: [u8; 3], places: [u8; 4]) {
  masks = List.filled_by(4, n => u64(1) << (16 * n + places[n] % 16))
  words = [word_in(masks, picks[0]), word_in(masks, picks[1]), word_in(masks, picks[2])]
  for (condition, offered) in sharings { check_choice(words, masks, condition, offered) }
}
