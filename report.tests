const source = """
  main:  call make
         out r1
  make:  alloc r1, 24
  """

test "a warning names its instruction and each source" {
  assembled = program.assemble(source)
  block = Origin.block(Reservation { instruction: 2, return_to: 1, address: 0x2000, size: 24 })
  warning = Warning {
    use: :output,
    site: site_of(assembled, 1, 0),
    sources: [source_of(assembled, block), source_of(assembled, :register(7))],
  }

  expect "{warning}" == """
    output depends on unset bits at line 2 (`out r1`) in main
      from the 24-byte block at 0x2000, made at line 3 (`alloc r1, 24`) in make, called from line 1
      from r7, as it was when the machine started
    """
}

test "a fault names its instruction" {
  fault = Fault { problem: :bad_free(0x18), site: site_of(program.assemble("free 24"), 0, 0) }
  expect "{fault}" == "no block starts at 0x18, at line 1 (`free 24`)"
}
