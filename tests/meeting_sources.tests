// Reports of bits that several sources reach, as a user would meet them. A " / " separates lines.
import bittracker { Machine, Report }

fn report_of(source: Str, suppressions: Str = "* * legacy") -> Text {
  var machine = Machine.new(bittracker.assemble(source.replace(" / ", "\n")))
  var report = Report.new(suppressions)
  expect machine.run(warning => report.add(warning)) == :halted
  "{report}"
}

const legacy = "halt / legacy: alloc r1, 8 / ret"

// Leaves my own garbage in r2, and legacy's in r3.
const two_words = "main: alloc r1, 8 / load8 r2, [r1] / call legacy / load8 r3, [r1]"

const mine = "from the 8-byte block at 0x101000, made at line 1 (`alloc r1, 8`) in main"
const suppressed = "warnings: 1, suppressed: 1, findings: 0"

test "my bug is reported though legacy's garbage reaches the same bits" {
  mixing = each("add r3, r3, r2", "add r3, r2, r3", "cmov r3, r2, 5")
  expect report_of("{two_words} / {mixing} / print r3 / {legacy}") == """
    1x, first at step 8: output depends on unset bits at line 6 (`print r3`) in main
      {mine}
    warnings: 1, suppressed: 0, findings: 1
    """
}

test "so is a branch on a word whose higher bits are legacy's" {
  expect report_of(
    "main: alloc r1, 8 / load1 r2, [r1] / call legacy / load8 r3, [r1] / shl r3, r3, 8"
      + " / or r3, r3, r2 / beq r3, 0, .x / .x: {legacy}"
  ) == """
    1x, first at step 9: a branch depends on unset bits at line 7 (`beq r3, 0, .x`) in main
      {mine}
    warnings: 1, suppressed: 0, findings: 1
    """
}

test "my bug outlasts any number of legacy's blocks" {
  expect report_of(
    "main: alloc r1, 8 / load8 r3, [r1] / mov r5, 1000 / .next: call legacy / load8 r2, [r1]"
      + " / add r3, r2, r3 / free r1 / sub r5, r5, 1 / bne r5, 0, .next / print r3 / {legacy}"
  ) == """
    1x, first at step 8004: output depends on unset bits at line 10 (`print r3`) in main
      {mine}
    warnings: 1, suppressed: 0, findings: 1
    """
}

test "a warning stays suppressed if only legacy's garbage reaches its bits" {
  expect report_of("{two_words} / shl r2, r2, 8 / add r3, r3, r2 / out r3 / {legacy}") == suppressed
  expect report_of(
    "main: call legacy / load8 r2, [r1] / call legacy / load8 r3, [r1] / add r3, r3, r2 / print r3"
      + " / {legacy}"
  ) == suppressed
}
