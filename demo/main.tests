import bittracker { Warning }

test "the sample's two bugs are reported, and its harmless uses of unset memory aren't" {
  var machine = Machine.new(bittracker.assemble(sample)), warnings = List<Warning>()
  expect machine.run(warning => warnings.push(warning)) == :halted
  expect machine.output.utf8_lossy() == "42\n1\n6\n"
  expect warnings.map(warning => "{warning}").join("\n") == """
    a branch depends on unset bits at line 12 (`beq r3, 0, .sum`) in main
      from the 16-byte block at 0x101000, made at line 21 (`alloc r1, 16`) in make_point, called from line 3
    output depends on unset bits at line 16 (`print r1`) in main
      from the 8-byte stack frame at 0x100fe0, made at line 30 (`enter 8`) in sum, called from line 15
    """
}
