// Reports, as a user would meet them. A " / " separates lines here.
import bittracker { Fault, Report, Warning }
import ./helpers { report_of, start }

// Each finding's count and first step.
fn tallies(report: Report) -> List<(Int, Int)> {
  report.findings().map(finding => (finding.count, finding.first.step))
}

fn nodes(count: Int) -> Text {
  "main: mov r9, {count} / .loop: call new_node / load1 r2, [r1] / out r2 / sub r9, r9, 1"
    + " / bne r9, 0, .loop / halt / new_node: call xmalloc / ret / xmalloc: alloc r1, 16 / ret"
}

expect "{report_of("print 1")}" == "warnings: 0, suppressed: 0, findings: 0"

test "one bug in many blocks is one finding, however the run is paused" {
  (count, max_steps) = (each(3, 1000), each(1, 7, 1 << 56))
  var machine = start(nodes(count)), report = Report.new()
  while machine.run(warning => report.add(warning), max_steps) == :paused {}
  expect "{report}" == """
    {count}x, first at step 8: output depends on unset bits at line 4 (`out r2`) in main
      from the 16-byte block at 0x101000, made at line 10 (`alloc r1, 16`) in xmalloc, called from line 8, from line 2
    warnings: {count}, suppressed: 0, findings: 1
    """
}

test "a report can be read during a pause" {
  var machine = start(nodes(3)), report = Report.new()
  expect machine.run(warning => report.add(warning), max_steps: 7) == :paused
  expect tallies(report) == []
  expect machine.run(warning => report.add(warning), max_steps: 1) == :paused
  expect tallies(report) == [(1, 8)]
}

const two_blocks = "main: call a / mov r2, r1 / call b / write r2, 16 / halt / a: alloc r1, 8 / ret"
  + " / b: alloc r1, 8 / store4 [r1], 0 / ret"

test "one warning with two makers is two findings" {
  expect "{report_of(two_blocks)}" == """
    1x, first at step 9: output depends on unset bits at line 4 (`write r2, 16`) in main
      from the 8-byte block at 0x101000, made at line 6 (`alloc r1, 8`) in a, called from line 1
        in bytes 0-7 (8 in all)
    1x, first at step 9: output depends on unset bits at line 4 (`write r2, 16`) in main
      from the 8-byte block at 0x101008, made at line 8 (`alloc r1, 8`) in b, called from line 3
        in bytes 12-15 (4 in all)
    warnings: 1, suppressed: 0, findings: 2
    """
}

const recursion = "main: mov r1, 10 / call down / halt / down: print r0 / sub r1, r1, 1"
  + " / beq r1, 0, .end / call down / .end: ret"

test "the importer chooses how many calls have to agree" {
  expect tallies(report_of(recursion)) == [(1, 3), (1, 7), (1, 11), (7, 15)]
  expect tallies(report_of(recursion, depth: 0)) == [(10, 3)]

  found = report_of(recursion, depth: 8).findings().map(finding => "{finding}")
  (use, from) = (
    "output depends on unset bits at line 4 (`print r0`) in down",
    "from r0, as it was when the machine started",
  )
  seven = ", called from line 7" + ", from line 7".repeat(6)
  expect found[7..] == [
    "1x, first at step 31: {use}{seven}, from line 2\n  {from}",
    "2x, first at step 35: {use}{seven}, from line 7, ...\n  {from}",
  ]
}

test "the maker's calls have to agree too" {
  twice = "mov r9, 0 / call f / jump use / again: call f / use: write r1, 1 / add r9, r9, 1 / beq r9, 1, again / halt / f: call g / ret / g: alloc r1, 1 / ret"
  expect report_of(twice, depth: 1).findings().size == 1
  expect report_of(twice, depth: 2).findings().size == 2
}

test "whether there were more than 8 calls doesn't part two findings" {
  source = "mov r1, 0 / f: add r1, r1, 1 / bltu r1, 9, .on / print r0 / .on: beq r1, 10, .end / call f / .end:"
  expect tallies(report_of(source, depth: 8)).map(tally => tally.0) == [2]
}

test "each use, each register and unreserved memory have findings of their own" {
  found = report_of("and r1, r1, 1 / and r2, r2, 2 / or r1, r1, r2 / write r1, 1").findings()
  expect found.map(finding => (finding.first.use, finding.first.sources))
    == [(:address, [:register(1)]), (:address, [:register(2)]), (:output, [:unreserved])]
}

test "a finding counts a warning once, and keeps its first source" {
  report = report_of(
    "mov r2, 2 / next: alloc r1, 8 / sub r2, r2, 1 / bne r2, 0, next / write 0x101000, 16"
  )
  expect "{report}" == """
    1x, first at step 8: output depends on unset bits at line 5 (`write 0x101000, 16`) in next
      from the 8-byte block at 0x101000, made at line 2 (`alloc r1, 8`) in next
        in bytes 0-7 (8 in all)
    warnings: 1, suppressed: 0, findings: 1
    """
}

const crash = "main: call f / f: call g / g: print r3 / free 1"

test "a fault leaves the report as it was" {
  var machine = start(crash), report = Report.new()
  _ = machine.run(warning => report.add(warning)) catch fault {
    expect "{fault}"
      == "no block starts at 0x1, at line 4 (`free 1`) in g, called from line 2, from line 1"
    expect machine.run(warning => report.add(warning)) fails Fault { .. }
    expect report.findings().map(finding => (finding.count, finding.first.sources))
      == [(1, [:register(3)])]
    return
  }

  panic("it faults")
}

test "each suppression that matches is used, and the others are listed" {
  suppressions =
    "; known / output main new_node / output new_node * / * * xmalloc / branch * * / * nowhere *"
  expect "{report_of(nodes(3), suppressions)}" == """
    warnings: 3, suppressed: 3, findings: 0
    unused suppression at line 3
    unused suppression at line 5
    unused suppression at line 6
    """
}

test "a suppression hides just the sources that it matches" {
  expect "{report_of(two_blocks, "* * a")}" == """
    1x, first at step 9: output depends on unset bits at line 4 (`write r2, 16`) in main
      from the 8-byte block at 0x101008, made at line 8 (`alloc r1, 8`) in b, called from line 3
        in bytes 12-15 (4 in all)
    warnings: 1, suppressed: 0, findings: 1
    """

  expect "{report_of(two_blocks, "* * a / * * b")}" == "warnings: 1, suppressed: 1, findings: 0"
}

test "only * matches the maker of a register" {
  (suppressions, count) = each(("* f *", 0), ("* g main", 1))
  var machine = start(crash), report = Report.new(suppressions)
  expect machine.run(warning => report.add(warning)) fails Fault { .. }
  expect report.findings().size == count and report.suppressed_count == 1 - count
}

test "only * matches unreserved memory, or code above the first routine" {
  expect report_of("main: write 0, 1", "* main main").suppressed_count == 0
  expect report_of("write 0, 1 / main:", "* main *").suppressed_count == 0
  expect report_of("write 0, 1", "output * *").suppressed_count == 1
}

test "a suppression sees 8 calls and no more, however findings are grouped" {
  report = report_of(recursion, "* main *", depth: 0)
  expect tallies(report) == [(2, 35)] and report.suppressed_count == 8
}

test "a hidden source isn't kept as its finding's first, and hides no other of the same maker" {
  source = "main: call old / call new / write 0x101000, 16 / halt / old: call make / ret / new: call make / ret / make: alloc r1, 8 / ret"
  [finding] = report_of(source, "* * old", depth: 0).findings() else panic("there's one finding")
  expect finding.count == 1
    and finding.first.sources is [:block(region)]
    and region.address == 0x10_1008
}

test "a warning that an importer has edited loses no source, even if its suspects leave one out" {
  [one, other] = report_of(two_blocks).findings() else panic("there are two findings")
  var report = Report.new("* * b")
  report.add(Warning {
    ..one.first,
    suspects: other.first.sources,
    suspect_bytes: other.first.bytes,
  })

  expect report.findings() == [one]
}

test "a routine has its whole name, and its own local labels, however long the name is" {
  stem = "a".repeat(each(1, 62, 63, 64, 5000))
  source = "{stem}1: jump .x / .x: call {stem}2 / halt / {stem}2: jump .x / .x: print r1 / ret"
  [finding] = report_of(source).findings() else panic("there's one finding")
  expect finding.first.site.place.routine == "{stem}2"
  expect finding.first.site.called_from.map(call => call.routine) == ["{stem}1"]
  expect report_of(source, "* {stem}1 *").suppressed_count == 1
  expect report_of(source, "* {stem} *").suppressed_count == 0
}
