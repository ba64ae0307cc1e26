const source = """
  main:  call make
         out r1
  make:  alloc r1, 24
  """

test "a warning names its instruction and each source" {
  assembled = program.assemble(source)
  from_main = Chain { returns: [1, 0, 0, 0, 0, 0, 0, 0] }
  block = Origin.block(Reservation { instruction: 2, chain: from_main, address: 0x2000, size: 24 })
  warning = Warning {
    use: :output,
    step: 3,
    site: site_of(assembled, 1, Chain {}),
    sources: [source_of(assembled, block), source_of(assembled, :register(7))],
  }

  expect "{warning}" == """
    output depends on unset bits at line 2 (`out r1`) in main
      from the 24-byte block at 0x2000, made at line 3 (`alloc r1, 24`) in make, called from line 1
      from r7, as it was when the machine started
    """
}

test "a fault names its instruction" {
  fault = Fault {
    problem: :bad_free(0x18),
    site: site_of(program.assemble("free 24"), 0, Chain {}),
  }

  expect "{fault}" == "no block starts at 0x18, at line 1 (`free 24`)"
}
