# Reviews

## 2027-01-07, at 8400d29
**No bug found.** Below, a ` / ` parts the lines of a program.

### What I tried
- 4,000 random programs of loads, stores, copies, fills, masks, shifts, `cmov`s, frames, blocks and
  frees, around the edges of words and pages, beside a model of my own that labels every bit. Output,
  warning counts, sources and bytes all agreed.
- 30,000 single operations and `cmov`s, with up to six unset bits from as many origins, and often one
  register twice, against all garbage. No unset bit was lost. There was no false warning or wrong origin
  outside the cases that README.md and NOTES.md give.
- About 50 odd programs and files: the limits of numbers, labels and addresses, wild sizes, an empty
  file, CRLF, a byte order mark, bad UTF-8 and a pipe.
- A caller outside the package, with two words of garbage, pausing every 1, 2 or 7 steps, failing at
  each warning and going on after a fault. Pauses changed no report. The smallest and largest machines
  work too.
- Large runs: a program of a million lines (1.4 s), a `write` of 8 million blocks (9 s), a heap with 2
  million gaps (3 s), and 20 million rounds of a call, a frame, a block and a warning (2 MB throughout).

### For the owner to decide
Each of these follows from README.md or NOTES.md, but could hurt a user. The worst is first.

1. **A suppression can hide a bug that it doesn't match.** A bit that two origins reach is blamed on
   just one. If that one is suppressed, the other is never reported. With the suppression `* * legacy`,
   this gives `warnings: 1, suppressed: 1, findings: 0`, and the demo exits with 0:
   ```text
   main:   alloc r1, 8
           load8 r2, [r1]   ; My own bug.
           call legacy
           load8 r3, [r1]
           add r3, r3, r2
           print r3
           halt
   legacy: alloc r1, 8
           ret
   ```
   Yet `main`'s block changes every bit that's printed, and with the `add`'s two sources swapped, it's
   reported. It's hidden too with `cmov r3, r2, 5` for the `add`, where it's the condition, and in a
   branch on a word whose high bits are `legacy`'s and whose low bit is mine. Is that acceptable, given
   "No bug gets lost"?
2. **A suppressed address warning can hide garbage in the output.** With `address * *`,
   `alloc r1, 8 / store8 [r1], 5 / and r2, r2, 8 / load8 r3, [r1+r2] / print r3` has no finding, though
   r2's garbage picks what's printed. What's loaded has only the shadow of the memory that was read.
3. **Stale and neighboring memory is quiet.** `alloc r1, 8 / store8 [r1], 5 / free r1 / load8 r2, [r1] /
   print r2` gives no warning. Nor does reading a frame that has returned, or reading past a block into
   a neighbor that's set. On a real machine, such bugs come and go. Only NOTES.md says that they're missed.
4. **Some ordinary code warns falsely.** Each of these gives a warning that no garbage bears out:
   - A clamp by `cmov`: `and r1, r1, 255 / ltu r3, 9, r1 / cmov r1, r3, 9 / ltu r4, r1, 10 / print r4`.
   - A copy as a condition: `mov r1, r2 / cmov r1, r2, 0 / print r1`.
   - A remainder: `and r1, r1, 0xf0 / rem r1, r1, 1000 / and r1, r1, 15 / print r1`.
   - A swap: `mov r1, 5 / xor r1, r1, r2 / xor r2, r1, r2 / xor r1, r1, r2 / print r2`. If both values
     are unset, what came from r2 is blamed on r1.
5. **Three kinds of run are far slower than README.md's figures suggest.**
   - Packing one unset flag from each of a million blocks into a word, by `shl` and `or`, takes 13 s.
     With a `mul` of that word in each round, it takes 52 s.
   - A million warnings under 8 calls take 0.3 s, and 10 s with 1,000 suppressions that don't match.
   - 100,000 rounds of `alloc r1, 60000000 / store8 [r1], 1 / free r1` take 24 s.
