// What the tracker misses or gets wrong, as README.md warns. A " / " separates lines here.
import bittracker { Report }
import ./helpers { start }

// What a program prints, and then its report.
fn transcript(source: Str, suppressions: Str = "") -> Text {
  var machine = start(source), report = Report.new(suppressions)
  expect machine.run(warning => report.add(warning)) == :halted
  "{machine.output.utf8_lossy()}{report}"
}

test "a freed block is quiet to read if its bits are set" {
  expect transcript("alloc r1, 8 / store8 [r1], 5 / free r1 / load8 r2, [r1] / print r2")
    == "5\nwarnings: 0, suppressed: 0, findings: 0"
}

test "labels that are used as globals overlap" {
  expect transcript("store8 [x], 1 / load8 r1, [y] / print r1 / halt / x: / y:")
    == "1\nwarnings: 0, suppressed: 0, findings: 0"
}

test "what's loaded through an unset address has only the shadow of that memory" {
  source = "alloc r1, 8 / store8 [r1], 5 / and r2, r2, 8 / load8 r3, [r1+r2] / print r3"
  expect transcript(source, "address * *") == "5\nwarnings: 1, suppressed: 1, findings: 0"
}

test "a remainder can take the blame from a real bug, until its own source is suppressed" {
  source = "mine: alloc r1, 8 / load8 r2, [r1] / other: alloc r3, 8 / load8 r4, [r3]"
    + " / and r2, r2, 0xf0 / rem r2, r2, 1000 / add r2, r2, r4 / and r2, r2, 15 / print r2"
  (suppressions, block) = each(
    ("", "0x101000, made at line 1 (`alloc r1, 8`) in mine"),
    ("* * mine", "0x101008, made at line 3 (`alloc r3, 8`) in other"),
  )

  expect transcript(source, suppressions) == """
    0
    1x, first at step 9: output depends on unset bits at line 9 (`print r2`) in other
      from the 8-byte block at {block}
    warnings: 1, suppressed: 0, findings: 1
    """
}
