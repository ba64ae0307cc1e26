# Notes

There's no open question about the spec.

## Rules that must always hold
1. If a bit that I never set could change a branch, an address or my output, I'm told, every time.
2. Merely copying unset bytes never raises a warning, and nor does computing with them. A `cmov` never
   warns or faults.
3. A bit that I masked off with a known zero counts as set.
4. A warning names the instruction that used the bit, and the stack frame or allocation that this
   bit came from, not that of a neighbor. Each is shown with the calls that were really running then.
5. A page that's wholly set or wholly unset has no shadow page of its own, and sharing one never
   lets a write to one page show in another.
6. Tracking doesn't change what my program computes, and pausing a run never changes its report.
7. No bug gets lost: every source of every warning is counted in a finding, unless a suppression of
   mine matches that very source. That holds even where two sources meet in one bit.
8. Repeating the same calls doesn't take ever more memory, however many warnings they give, and however
   many of their frames or blocks have their garbage mixed.
9. The memory that a program takes to load is in proportion to its text.
10. A program that imports the package can be released, with no claim or proof of its own.

## Other rules
- A comparison that the set bits already decide is quiet. So comparing `1???` with zero is quiet, and
  comparing `0???` with zero is reported.
- A freed block, or a frame that has returned, keeps its bits as they were until the space is
  allocated again, so a use after free isn't reported as such.
- A warning may be false when garbage cancels out, as in a swap by three `xor`s or `rem r2, r1, r1`.
  If both swapped values were unset, the warning may name the origin that canceled.
- `mul`, `div` and `rem` may call too many bits unset, such as the low four of `(x & 0xf0) rem 1000`.
  The origin of such a bit may then be named in place of other garbage that's mixed into it.
- A warning doesn't set the bits that it's about, so a later use of them warns again. The program
  goes on with the bits that it really holds.
- The size given to `enter`, `alloc`, `copy`, `fill` or `write` counts as an address, and so does the
  operand of `free`. The target of `jump` or `call` counts as a branch.
- A range whose size is a known 0 never warns or faults, wherever it starts.
- What's loaded through an unset address has the shadow of the memory that was really read.
- If unset bits from several origins reach the same bit, one of them is named: the nearest below it
  in a sum, the most significant in a comparison, the divisor's in a division, and otherwise the first
  operand's. In `mul`, `div` and `rem`, an origin reaches a bit if other garbage is seen to change it.
  All garbage is tried for up to 8 unset bits, and 256 samples for more, so a bit that hardly any
  garbage changes may be blamed on another of the operands' origins.
- Any byte of memory can be read or written, whether or not it's in a frame or a block. Frames and
  blocks are padded to whole words, and the padding is unset too.
- The 8 bytes of stack that a call takes keep their bits, shadow and origin. The return address isn't
  in memory.
- Running past the last line takes a step, as `halt` does.
- A program faults on an access outside memory, a jump to no instruction, a `ret` with no call, a full
  stack or heap, or a `free` of anything but a live block. The instruction's warnings come first.

### Conditional moves
- A condition is decided if it's a known zero, or has a known one anywhere. Then `d` gets the chosen
  value with its shadow and origins, and the other value and the condition leave no trace.
- Otherwise `d` gets the bits that the real condition chooses, and a bit is set only if it's set and
  the same in both values.
- A register that's two of the operands holds the same garbage in both. So `cmov r1, r1, 0` gives a
  known zero, and `cmov r1, r2, r1` changes nothing.
- The unset bits of the value that's really chosen keep their origins. Any other unset bit is blamed on
  the condition: on its bit in the same place, if that's unset in the other value too, and otherwise on
  its most significant unset bit.

### Where sources meet
- A warning that no suppression touches names one source for each bit, even if more may reach it.
- A warning's suspects are all the sources that may reach its bits, named or not. Of the frames or blocks
  that one instruction made under the same 8 calls, one that reaches a bit stands for all that do.
- A source reaches a bit of a result if other garbage in its bits could change that bit, supposing that
  each unset bit of the operands has garbage of its own. So garbage that cancels out still reaches it.
- In a `mul`, `div` or `rem` with more than 8 unset bits, a source may be taken to reach too many, unless
  the second operand is a known power of two.
- When garbage decides a `cmov`, both values reach the result. So does every unset bit of the condition,
  unless the two values are one register.
- If a suppression matches any of a warning's suspects, they all count as its sources, for its findings
  and for which suppressions are used. A `write`'s findings then have every byte that their source may
  reach.

### Chains and bytes
- A warning, a fault, a frame and a block each have a chain: the running calls, innermost first, up to
  8, and whether there were more. A frame or a block keeps the chain that it was made under. A `call`
  that warns or faults isn't in its own chain.
- Each source of a `write`'s output warning has the count of the bytes that hold an unset bit from it,
  and their first 8 runs, as offsets from the write's start. A byte with bits from two sources counts
  for both. No other warning has bytes.

### Findings
- Each unsuppressed source of a warning belongs to one finding. Two share a finding if they have the
  same use, using instruction and maker, and the innermost calls of the use's chain agree, as do those
  of the maker's. The importer chooses how many: 0 to 8, by default 3.
- Two chains agree if their 8 calls do, even if only one had more. The finding shows `, ...` if its
  first warning did.
- A maker is an `enter` or `alloc` instruction, whatever the address and size, or one register, or
  unreserved memory.
- A finding counts each of its warnings once. It keeps the first one's step, counted from 1, its place,
  and its first source that belongs to the finding, with whole chains and bytes.
- Findings are in order of first appearance, and then of that warning's sources.
- The report's count of warnings includes the suppressed ones.

### Suppressions
- A routine matches if the instruction, or any of the up to 8 calls in its chain, lies in it, however
  few calls the findings are grouped by. Only `*` matches code above the first routine, or the maker of
  a register or of unreserved memory. An unknown routine matches nothing.
- A suppression hides just the sources that it matches. A warning counts as suppressed if all its
  sources are hidden.
- A suppression is unused if it matched no source. One that matched a source counts as used even if
  another hid that source too.
- Blank lines are skipped, and so is the rest of a line from a `;`. An unknown use, or any number of
  words but three, refuses the whole text and gives the first such line.

### The demo
- It writes the program's output as the run goes on. When the run ends, and after all of the output, it
  prints the report on standard error, even if it's empty, and then any fault. It exits with 0 if there's
  no finding or fault.
- Only if the program has an `in` somewhere, it reads all of standard input before the run starts.
- On SIGINT or SIGTERM it stops between two instructions, prints the report so far and then
  `interrupted after N steps`, and ends by that signal. The report waits for a slow reader to take the
  output.
- If its output can't be written, as after `| head`, it stops the run and prints the same. It then gives
  the error, and exits with 1.
