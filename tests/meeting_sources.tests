// Reports of bits that several sources reach, as a user would meet them. A " / " separates lines.
import ./helpers { only_warning, report_of }

fn shown(source: Str, suppressions: Str = "* * legacy") -> Text {
  "{report_of(source, suppressions)}"
}

const legacy = "halt / legacy: alloc r1, 8 / ret"

// Leaves my own garbage in r2, and legacy's in r3.
const two_words = "main: alloc r1, 8 / load8 r2, [r1] / call legacy / load8 r3, [r1]"

const mine = "from the 8-byte block at 0x101000, made at line 1 (`alloc r1, 8`) in main"
const suppressed = "warnings: 1, suppressed: 1, findings: 0"

test "my bug is reported though legacy's garbage reaches the same bits" {
  mixing = each("add r3, r3, r2", "add r3, r2, r3", "cmov r3, r2, 5")
  expect shown("{two_words} / {mixing} / print r3 / {legacy}") == """
    1x, first at step 8: output depends on unset bits at line 6 (`print r3`) in main
      {mine}
    warnings: 1, suppressed: 0, findings: 1
    """
}

test "so is a branch on a word whose higher bits are legacy's" {
  expect shown(
    "main: alloc r1, 8 / load1 r2, [r1] / call legacy / load8 r3, [r1] / shl r3, r3, 8"
      + " / or r3, r3, r2 / beq r3, 0, .x / .x: {legacy}"
  ) == """
    1x, first at step 9: a branch depends on unset bits at line 7 (`beq r3, 0, .x`) in main
      {mine}
    warnings: 1, suppressed: 0, findings: 1
    """
}

test "my bug outlasts any number of legacy's blocks" {
  expect shown(
    "main: alloc r1, 8 / load8 r3, [r1] / mov r5, 1000 / .next: call legacy / load8 r2, [r1]"
      + " / add r3, r2, r3 / free r1 / sub r5, r5, 1 / bne r5, 0, .next / print r3 / {legacy}"
  ) == """
    1x, first at step 8004: output depends on unset bits at line 10 (`print r3`) in main
      {mine}
    warnings: 1, suppressed: 0, findings: 1
    """
}

test "a warning stays suppressed if only legacy's garbage reaches its bits" {
  expect shown("{two_words} / shl r2, r2, 8 / add r3, r3, r2 / out r3 / {legacy}") == suppressed
  expect shown(
    "main: call legacy / load8 r2, [r1] / call legacy / load8 r3, [r1] / add r3, r3, r2 / print r3"
      + " / {legacy}"
  ) == suppressed
}

fn names_mine(steps: Str) -> Bool {
  report = shown("{two_words} / {steps} / {legacy}")
  expect report.contains(mine) or report == suppressed
  report.contains(mine)
}

test "my garbage is still there after copying, storing and computing, whatever uses it" {
  moving = each(
    "mov r4, r3",
    "store8 [4093], r3 / load8 r4, [4093]",
    "store8 [8], r3 / copy 4099, 0, 9000 / load8 r4, [4107]",
    "fill 0, r3, 9000 / load1 r4, [5000]",
    "store8 [8], r3 / store4 [12], 0 / load8 r4, [8]",
    "mul r4, r3, 10 / div r4, r4, 3 / rem r4, r4, 7",
    "mov r4, 0 / cmov r4, r3, 1",
  )

  use = each(
    "print r4",
    "load1 r5, [r4]",
    "copy 8, r4, 1",
    "fill 8, 0, r4",
    "enter r4",
    "bltu r4, 1, .x / .x:",
  )
  expect names_mine("xor r3, r3, r2 / {moving} / {use}")
}

test "my garbage doesn't count once it's overwritten or masked off, or where it can't decide" {
  expect not names_mine(
    each(
      "and r2, r2, 0xff / xor r3, r3, r2 / and r3, r3, -256 / print r3",
      "and r2, r2, 0xff / xor r3, r3, r2 / or r3, r3, 0xff / print r3",
      "and r2, r2, 0xff / xor r3, r3, r2 / store8 [8], r3 / store1 [8], 0 / write 8, 8",
      "add r4, r3, r2 / store8 [8], r4 / store8 [8], r3 / write 8, 8",
      "add r4, r3, r2 / cmov r4, 1, r3 / print r4",
      "cmov r3, r2, r3 / print r3",
      "shl r2, r2, 8 / or r2, r2, 1 / mul r3, r3, r2 / out r3",
      "shl r2, r2, 6 / shr r3, r3, r2 / print r3",
      "and r2, r2, 0xff / shl r3, r3, 8 / or r3, r3, r2 / bltu r3, 256, .x / .x:",
      "and r3, r3, 0xff / shl r2, r2, 8 / or r3, r3, r2 / mov r4, 0 / cmov r4, r3, r3 / out r4",
    )
  )
}

test "my garbage is reported if it's not known to have canceled out" {
  expect names_mine("add r3, r3, r2 / sub r3, r3, r2 / print r3")
}

test "a warning stays suppressed however many matched makers meet in it" {
  adding = " / call legacy / load8 r2, [r1] / add r3, r3, r2".repeat(300)
  expect shown("main: mov r3, 0{adding} / print r3 / {legacy}") == suppressed
  expect names_mine("add r3, r3, r2{adding} / print r3")
}

test "a suppression is used if it matches any of the sources that meet" {
  program = "main: call legacy / load8 r2, [r1] / call old / load8 r3, [r1] / add r3, r3, r2"
    + " / print r3 / {legacy} / old: alloc r1, 8 / ret"
  expect shown(program, "* * legacy\n* * old\n* * new")
    == "{suppressed}\nunused suppression at line 3"
}

test "unless a suppression matches one of the sources that meet, just one is named" {
  report = shown("{two_words} / add r3, r2, r3 / print r3 / {legacy}", each("", "branch * *"))
  expect report.contains(mine) and report.contains("findings: 1")
}

test "a write's finding has the bytes that my garbage reaches under legacy's too" {
  steps = "fill 0, 0, 24 / add r3, r3, r2 / store2 [3], r3 / store1 [20], r2 / write 0, 24"
  expect shown("{two_words} / {steps} / {legacy}") == """
    1x, first at step 11: output depends on unset bits at line 9 (`write 0, 24`) in main
      {mine}
        in bytes 3-4, 20 (3 in all)
    warnings: 1, suppressed: 0, findings: 1
    """
}

test "two makers that differ only in an outer call are told apart" {
  expect shown(
    "main: call mine / load8 r2, [r1] / call legacy / load8 r3, [r1] / add r3, r3, r2 / print r3"
      + " / halt / mine: call new / ret / legacy: call new / ret / new: call xmalloc / ret"
      + " / xmalloc: alloc r1, 8 / ret"
  ) == """
    1x, first at step 18: output depends on unset bits at line 6 (`print r3`) in main
      from the 8-byte block at 0x101000, made at line 14 (`alloc r1, 8`) in xmalloc, called from line 12, from line 8, from line 1
    warnings: 1, suppressed: 0, findings: 1
    """
}

test "unreserved memory is told apart from the first instruction's block" {
  expect shown(
    "legacy: alloc r1, 8 / main: load8 r3, [r1] / load8 r2, [0] / add r3, r3, r2 / print r3"
  ) == """
    1x, first at step 5: output depends on unset bits at line 5 (`print r3`) in main
      from memory that was never in a stack frame or a block
    warnings: 1, suppressed: 0, findings: 1
    """
}

test "each source that meets legacy's in a size is reported" {
  expect shown(
    "main: call legacy / load8 r3, [r1] / xor r3, r3, r4 / xor r3, r3, r5 / fill 0, 0, r3 / {legacy}"
  ) == """
    1x, first at step 7: an address depends on unset bits at line 5 (`fill 0, 0, r3`) in main
      from r4, as it was when the machine started
    1x, first at step 7: an address depends on unset bits at line 5 (`fill 0, 0, r3`) in main
      from r5, as it was when the machine started
    warnings: 1, suppressed: 0, findings: 2
    """
}

test "a lone bit keeps its sources when it's both the condition and the offered value" {
  expect shown(
    "main: call legacy / load8 r3, [r1] / xor r3, r3, r2 / and r3, r3, 1 / mov r4, 0"
      + " / cmov r4, r3, r3 / print r4 / {legacy}"
  ) == """
    1x, first at step 9: output depends on unset bits at line 7 (`print r4`) in main
      from r2, as it was when the machine started
    warnings: 1, suppressed: 0, findings: 1
    """
}

test "suspects begin with all the named sources, even those that come after sources have met" {
  (using, bytes) = each(
    ("copy r1, r3, 1", List<Text>()),
    (
      "fill 0, 0, 16 / store1 [0], r1 / store1 [8], r3 / write 0, 16",
      ["0 (1 in all)", "8 (1 in all)", "0 (1 in all)"],
    ),
  )

  warning = only_warning("xor r1, r1, r2 / {using}")
  expect warning.sources == [:register(1), :register(3)]
  expect warning.suspects == [:register(1), :register(3), :register(2)]
  expect warning.suspect_bytes.map(offsets => "{offsets}") == bytes
}
