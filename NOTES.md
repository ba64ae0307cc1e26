# Notes

## Open questions about the spec
- **Is a comparison that the set bits already decide "branching on an unset bit"?** We say no, since
  the spec complains only when an unset value *affects* a branch. So comparing `1???` with zero is
  quiet, and comparing `0???` with zero is reported.
- **Is a freed block, or a frame that has returned, "never set"?** We say no. Its bits stay as they
  were until the space is allocated again, so a use after free isn't reported as such. The
  alternative is to make it unset at `free` and `ret`.
- **May a warning be false when garbage cancels out?** We say yes, since a shadow bit can't tell that
  two bits hold the same garbage. So a set value that's swapped with an unset one by three `xor`s
  warns, and so does `rem r2, r1, r1`. If both swapped values were unset, the warning may name the
  origin that canceled. The alternative is to keep a formula for each bit, at far greater cost.
- **May `mul`, `div` and `rem` call too many bits unset?** We say yes, since an exact rule would be as
  hard as factoring. So the low four bits of `(x & 0xf0) rem 1000` count as unset, though they were
  masked off. Rules could be added for such cases one by one.

## Rules that must always hold
1. If a bit that I never set could change a branch, an address or my output, I'm told, every time.
2. Merely copying unset bytes never raises a warning, and nor does computing with them.
3. A bit that I masked off with a known zero counts as set.
4. A warning names the instruction that used the bit, and the stack frame or allocation that this
   bit came from, not that of a neighbor.
5. A page that's wholly set or wholly unset has no shadow page of its own, and sharing one never
   lets a write to one page show in another.
6. Tracking doesn't change what my program computes.

## Other rules
- A warning doesn't set the bits that it's about, so a later use of them warns again. The program
  goes on with the bits that it really holds.
- The size given to `enter`, `alloc`, `copy`, `fill` or `write` counts as an address, and so does the
  operand of `free`. The target of `jump` or `call` counts as a branch.
- A range whose size is a known 0 never warns or faults, wherever it starts.
- What's loaded through an unset address has the shadow of the memory that was really read.
- If unset bits from several origins reach the same bit, one of them is named: the nearest below it
  in a sum, the most significant in a comparison, the divisor's in a division, and otherwise the first
  operand's. In `mul`, `div` and `rem`, an origin reaches a bit if other garbage is seen to change it.
  All garbage is tried for up to 8 unset bits, and 256 samples for more, so a bit that hardly any
  garbage changes may be blamed on another of the operands' origins.
- Any byte of memory can be read or written, whether or not it's in a frame or a block. Frames and
  blocks are padded to whole words, and the padding is unset too.
- The 8 bytes of stack that a call takes keep their bits, shadow and origin. The return address isn't
  in memory.
- Running past the last line takes a step, as `halt` does.
- A program faults on an access outside memory, a jump to no instruction, a `ret` with no call, a full
  stack or heap, or a `free` of anything but a live block. The instruction's warnings come first.
