// The calls that a warning, a fault, a frame and a block show. A " / " separates lines here.
import bittracker { Fault, Place, Site, Warning }
import ./helpers { only_warning, start }

test "a use, a frame, a block and a fault each name the calls that were running" {
  var tracked = start("""
    main:   call outer
    outer:  call middle
    middle: call inner
            enter 8
            call user
            free 0
    inner:  alloc r1, 8
            ret
    user:   load8 r2, [r1]
            load8 r3, [sp+8]
            shl r3, r3, 32
            shr r2, r2, 32
            or r2, r2, r3
            print r2
            ret
    """)

  var found = List<Warning>()
  expect tracked.run(warning => found.push(warning)) fails Fault {
    site: Site { called_from: [Place { line: 2, .. }, Place { line: 1, .. }], .. },
    ..,
  }

  expect found.map(warning => "{warning}").join("\n") == """
    output depends on unset bits at line 14 (`print r2`) in user, called from line 5, from line 2, from line 1
      from the 8-byte block at 0x101000, made at line 7 (`alloc r1, 8`) in inner, called from line 3, from line 2, from line 1
      from the 8-byte stack frame at 0x100fe8, made at line 4 (`enter 8`) in middle, called from line 2, from line 1
    """
}

test "a chain has the 8 innermost calls, and says if there were more" {
  (depth, calls) = each(
    (1, ", called from line 2"),
    (7, ", called from line 5" + ", from line 5".repeat(5) + ", from line 2"),
    (8, ", called from line 5" + ", from line 5".repeat(6) + ", from line 2"),
    (9, ", called from line 5" + ", from line 5".repeat(7) + ", ..."),
    (5000, ", called from line 5" + ", from line 5".repeat(7) + ", ..."),
  )

  down = "mov r1, {depth} / call f / f: sub r1, r1, 1 / beq r1, 0, .end / call f / .end: "
  expect "{only_warning(down + "alloc r1, 1 / load1 r2, [r1] / out r2")}" == """
    output depends on unset bits at line 8 (`out r2`) in f{calls}
      from the 1-byte block at 0x101000, made at line 6 (`alloc r1, 1`) in f{calls}
    """

  var tracked = start(down + "free 1")
  _ = tracked.run(_ => {}) catch fault {
    expect "{fault}" == "no block starts at 0x1, at line 6 (`free 1`) in f{calls}"
    return
  }

  panic("it faults")
}

test "a frame keeps its chain when another is made at the same address" {
  warning = only_warning(
    "main: call f / load8 r2, [0] / call f / print r2 / halt / f: call g / ret"
      + " / g: enter 8 / copy 0, sp, 8 / ret"
  )

  expect "{warning}" == """
    output depends on unset bits at line 4 (`print r2`) in main
      from the 8-byte stack frame at 0x100fe8, made at line 8 (`enter 8`) in g, called from line 6, from line 1
    """
}

test "a call that warns or faults isn't in its own chain" {
  warning = only_warning("call 1 / and r1, r1, 1 / add r1, r1, 4 / call r1 / halt")
  expect warning.site.called_from.map(call => call.line) == [1]

  var tracked = start("call 1 / call 9")
  expect tracked.run(_ => {}) fails Fault {
    site: Site { called_from: [Place { line: 1, .. }], .. },
    ..,
  }
}
