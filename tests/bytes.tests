// The bytes of a `write` that each source is in. A " / " separates lines here.
import ./helpers { only_warning, report_of }

test "a write's warning gives the bytes of each source, counted from the write's start" {
  warning = only_warning(
    "alloc r1, 8 / alloc r2, 8 / store4 [r2], 0 / copy 0x10100a, r1, 1 / write 0x101003, 12"
  )
  expect "{warning}" == """
    output depends on unset bits at line 5 (`write 0x101003, 12`)
      from the 8-byte block at 0x101000, made at line 1 (`alloc r1, 8`)
        in bytes 0-4, 7 (6 in all)
      from the 8-byte block at 0x101008, made at line 2 (`alloc r2, 8`)
        in bytes 9-11 (3 in all)
    """
}

test "a byte with bits from two sources counts for both" {
  warning = only_warning(
    "and r1, r1, 1 / and r2, r2, 128 / or r3, r1, r2 / fill 0, 0, 20 / store1 [9], r3 / store1 [10], r2 / write 0, 20"
  )

  expect warning.sources == [:register(1), :register(2)]
  expect warning.bytes.map(bytes => "{bytes}") == ["9 (1 in all)", "9-10 (2 in all)"]
}

test "only the output of a write has bytes" {
  expect only_warning(each("out r1", "print r1", "fill 0, 0, 8 / write r1, 8")).bytes.is_empty()
}

test "a finding shows the first 8 runs of its bytes" {
  report = report_of(
    "alloc r1, 20 / mov r2, 1 / next: store1 [r1+r2], 0 / add r2, r2, 2 / bltu r2, 20, next / write r1, 20"
  )

  [finding] = report.findings() else panic("there's one finding")
  expect "{finding}".ends_with("\n    in bytes 0, 2, 4, 6, 8, 10, 12, 14, ... (10 in all)")
}
