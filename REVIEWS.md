# Reviews

## 2027-01-07, at 8400d29
**No bug found.** Below, a ` / ` parts the lines of a program.

### What I tried
- 4,000 random programs of loads, stores, copies, fills, masks, shifts, `cmov`s, frames, blocks and
  frees, around the edges of words and pages, beside a model of my own that labels every bit. Output,
  warning counts, sources and bytes all agreed.
- 30,000 single operations and `cmov`s, with up to six unset bits from as many origins, and often one
  register twice, against all garbage. No unset bit was lost. There was no false warning or wrong origin
  outside the cases that README.md and NOTES.md give.
- About 50 odd programs and files: the limits of numbers, labels and addresses, wild sizes, an empty
  file, CRLF, a byte order mark, bad UTF-8 and a pipe.
- A caller outside the package, with two words of garbage, pausing every 1, 2 or 7 steps, failing at
  each warning and going on after a fault. Pauses changed no report. The smallest and largest machines
  work too.
- Large runs: a program of a million lines (1.4 s), a `write` of 8 million blocks (9 s), a heap with 2
  million gaps (3 s), and 20 million rounds of a call, a frame, a block and a warning (2 MB throughout).

### For the owner to decide
Each of these follows from README.md or NOTES.md, but could hurt a user. The worst is first.

1. **A suppression can hide a bug that it doesn't match.** A bit that two origins reach is blamed on
   just one. If that one is suppressed, the other is never reported. With the suppression `* * legacy`,
   this gives `warnings: 1, suppressed: 1, findings: 0`, and the demo exits with 0:
   ```text
   main:   alloc r1, 8
           load8 r2, [r1]   ; My own bug.
           call legacy
           load8 r3, [r1]
           add r3, r3, r2
           print r3
           halt
   legacy: alloc r1, 8
           ret
   ```
   Yet `main`'s block changes every bit that's printed, and with the `add`'s two sources swapped, it's
   reported. It's hidden too with `cmov r3, r2, 5` for the `add`, where it's the condition, and in a
   branch on a word whose high bits are `legacy`'s and whose low bit is mine. Is that acceptable, given
   "No bug gets lost"?
2. **A suppressed address warning can hide garbage in the output.** With `address * *`,
   `alloc r1, 8 / store8 [r1], 5 / and r2, r2, 8 / load8 r3, [r1+r2] / print r3` has no finding, though
   r2's garbage picks what's printed. What's loaded has only the shadow of the memory that was read.
3. **Stale and neighboring memory is quiet.** `alloc r1, 8 / store8 [r1], 5 / free r1 / load8 r2, [r1] /
   print r2` gives no warning. Nor does reading a frame that has returned, or reading past a block into
   a neighbor that's set. On a real machine, such bugs come and go. Only NOTES.md says that they're missed.
4. **Some ordinary code warns falsely.** Each of these gives a warning that no garbage bears out:
   - A clamp by `cmov`: `and r1, r1, 255 / ltu r3, 9, r1 / cmov r1, r3, 9 / ltu r4, r1, 10 / print r4`.
   - A copy as a condition: `mov r1, r2 / cmov r1, r2, 0 / print r1`.
   - A remainder: `and r1, r1, 0xf0 / rem r1, r1, 1000 / and r1, r1, 15 / print r1`.
   - A swap: `mov r1, 5 / xor r1, r1, r2 / xor r2, r1, r2 / xor r1, r1, r2 / print r2`. If both values
     are unset, what came from r2 is blamed on r1.
5. **Three kinds of run are far slower than README.md's figures suggest.**
   - Packing one unset flag from each of a million blocks into a word, by `shl` and `or`, takes 13 s.
     With a `mul` of that word in each round, it takes 52 s.
   - A million warnings under 8 calls take 0.3 s, and 10 s with 1,000 suppressions that don't match.
   - 100,000 rounds of `alloc r1, 60000000 / store8 [r1], 1 / free r1` take 24 s.

## 2027-01-07, at a40f717
**One bug found.** This review looked where the one above didn't.

### The bug: a program that imports the package and runs a machine can't be released
Input: README.md's first example, as the only source file of a new project. DIR is a clean checkout.
```text
stet new app tool && cd app
rm src/rules.stet src/main.tests test/run.sh
stet add DIR local/bittracker
# Replace src/main.stet with README.md's example, and then:
stet check --fix && stet release
```
It should build out/main. SPEC.md asks for "a package that other programs import", this is README.md's
own way to do that, and the example has no claim of its own.

After about 70 s, with an empty cache, the release fails and builds nothing:
```text
deps/local.bittracker/proofs/memory.stet:142: not proved: no proof was found. The search reached its limit at the end of the function.
  32 more claims are held up by this one, with no other problem found so far: ...
release: FAILED: the claim at deps/local.bittracker/proofs/memory.stet:142 isn't proved.
```
I saw it in two new projects. `stet prove` fails there too, with or without `--thorough`. Yet `stet run`,
`stet build` and `stet prove deps` pass there, and so does the release of a program that only calls
`assemble`. The package's own `stet release` passes too, so nothing in this project shows the failure.

### What else I tried
- 3,000 random chains of arithmetic on four fields of 4 to 32 unset bits, with each origin's garbage
  varied in a model of my own. No value was wrong, and no bit that I saw change was called set. Some
  names were wrong, as in gap 2 below.
- Copying a paused machine and its report, and finishing eight copies in tasks. All agreed with an
  unbroken run. Also `max_steps` of 0 and 2^56, running after a halt, and `byte_at` at each limit.
- Suppressions with tail calls, two labels on one routine, callbacks and more than 8 calls. All were
  as NOTES.md says.
- Large runs: 4.8 GB of output (6 s), 300,000 findings (0.7 s), 4 million partly set blocks (0.9 s),
  and a warning at each level of a stack overflow. The benchmark bears out README.md's times.

### For the owner to decide
These add to the five above. The worst is first.

1. **The demo shows nothing if the bug keeps the program running.** A counter that's never set, as in
   `again: sub r1, r1, 1 / bne r1, 0, again`, warns at step 2 and then loops 2^64 times. The report
   waits for the end, and an interrupt after 20 s printed nothing. With a `print` in the loop, the demo
   also grows by 30 MB a second. An importer can use `max_steps`, but the demo has no such limit.
2. **A falsely unset bit can take the blame from a real bug.** This names only line 1's block, which
   can't change what's printed. Line 3's block decides all of it, and isn't named:
   `alloc r1, 8 / load8 r2, [r1] / alloc r3, 8 / load8 r4, [r3] / and r2, r2, 0xf0 / rem r2, r2, 1000 /
   add r2, r2, r4 / and r2, r2, 15 / print r2`. It follows from NOTES.md's rules for `rem` and for
   several origins, but it's against rule 4, and isn't one of README.md's "two cases where the name can
   be wrong". About 6% of my random chains had such a bit, nearly all with a `mul`, `div` or `rem`.
3. **The demo ignores its standard input, and doesn't say so.** With `x` piped in,
   `in r1 / beq r1, -1, done / print r2 / done: halt` gives no warning and exits with 0. So whatever a
   program does with its input goes unchecked.
4. **One report for two programs merges their bugs by line number.** Add the warnings of
   `alloc r1, 8 / load8 r2, [r1] / print r2` and of `enter 64 / load1 r3, [sp] / out r3`. There's one
   finding, `2x`, and the second program's frame is never shown. Nothing says that a report is for one
   program.
5. **Labels that are used as globals overlap.** A label is an instruction's number, which README.md
   doesn't say. So `store8 [x], 1 / load8 r1, [y] / print r1 / halt / x: / y:` prints 1 with no warning.
