# Notes

There's no open question about the spec.

## Rules that must always hold
1. If a bit that I never set could change a branch, an address or my output, I'm told, every time.
2. Merely copying unset bytes never raises a warning, and nor does computing with them. A `cmov` never
   warns or faults.
3. A bit that I masked off with a known zero counts as set.
4. A warning names the instruction that used the bit, and the stack frame or allocation that this
   bit came from, not that of a neighbor. Each is shown with the calls that were really running then.
5. A page that's wholly set or wholly unset has no shadow page of its own, and sharing one never
   lets a write to one page show in another.
6. Tracking doesn't change what my program computes, and pausing a run never changes its report.
7. No bug gets lost: every source of every warning is counted in a finding, unless a suppression of
   mine matches that very source. That holds even where two sources meet in one bit.
8. Repeating the same calls doesn't take ever more memory, however many warnings they give, and however
   many of their frames or blocks have their garbage mixed.
9. The memory that a program takes to load is in proportion to its text.
10. A program that imports the package can be released, with no claim or proof of its own.

## Other rules
- A warning doesn't set the bits that it's about, so a later use of them warns again. The program
  goes on with the bits that it really holds.
- The size given to `enter`, `alloc`, `copy`, `fill` or `write` counts as an address, and so does the
  operand of `free`. The target of `jump` or `call` counts as a branch.
- A range whose size is a known 0 never warns or faults, wherever it starts.
- Any byte of memory can be read or written, whether or not it's in a frame or a block. Frames and
  blocks are padded to whole words, and the padding is unset too.
- The 8 bytes of stack that a call takes keep their bits, shadow and source. The return address isn't
  in memory.
- Running past the last line takes a step, as `halt` does.
- A program faults on an access outside memory, a jump to no instruction, a `ret` with no call, a full
  stack or heap, or a `free` of anything but a live block. The instruction's warnings come first.

### Whom a warning names
- A warning that no suppression touches names one source for each bit, even if more reach it. That's the
  nearest below it in a sum, the most significant in a comparison, the divisor's in a division, and
  otherwise the first operand's.
- In `mul`, `div` and `rem`, a source is named for a bit if other garbage in it is seen to change that bit.
  All garbage is tried for up to 8 unset bits, and 256 samples for more, so a bit that hardly any garbage
  changes may be blamed on another of the operands' sources.
- A `cmov`'s condition is decided if it's a known zero, or has a known one anywhere. Then the chosen value
  keeps its sources, and the other value and the condition leave no trace.
- Otherwise the unset bits of the value that's really chosen keep their sources. Any other unset bit is
  blamed on the condition: on its bit in the same place, if that's unset in the other value too, and
  otherwise on its most significant unset bit.

### Where sources meet
- A warning's suspects are all the sources that may reach its bits, named or not. Of the frames or blocks
  that one instruction made under the same 8 calls, one that reaches a bit stands for all that do.
- A source reaches a bit of a result if other garbage in its bits could change that bit, supposing that
  each unset bit of the operands has garbage of its own. So garbage that cancels out still reaches it.
- In a `mul`, `div` or `rem` with more than 8 unset bits, a source may be taken to reach too many, unless
  the second operand is a known power of two.
- When garbage decides a `cmov`, both values reach the result. So does every unset bit of the condition,
  unless the two values are one register.
- If a suppression matches any of a warning's suspects, they all count as its sources in deciding which
  suppressions are used, and a `write`'s findings have every byte that their source may reach.

### Chains and bytes
- A frame or a block keeps the chain of calls that it was made under. A `call` that warns or faults isn't
  in its own chain.
- Each source of a `write`'s output warning has the count of the bytes that hold an unset bit from it,
  and their first 8 runs, as offsets from the write's start. A byte with bits from two sources counts
  for both. No other warning has bytes.

### Findings
- Two sources share a finding only if the innermost calls agree both where they were used and where they
  were made. The address and size of a frame or a block don't matter.
- Two chains agree if their 8 calls do, even if only one had more. The finding shows `, ...` if its
  first warning did.
- A finding keeps its first warning's step, counted from 1, and the first of that warning's sources that
  belongs to the finding, with whole chains and bytes.
- Findings are in order of first appearance, and then of that warning's sources.
- The report's count of warnings includes the suppressed ones.

### Suppressions
- A routine matches if the instruction, or any of the up to 8 calls in its chain, lies in it, however
  few calls the findings are grouped by. Only `*` matches code above the first routine, or the maker of
  a register or of unreserved memory. An unknown routine matches nothing.
- A suppression is unused if it matched no source. One that matched a source counts as used even if
  another hid that source too.
- Blank lines are skipped, and so is the rest of a line from a `;`. An unknown use, or any number of
  words but three, refuses the whole text and gives the first such line.

### The demo
- It prints the report after all of the output, even if it's empty, and then any fault.
- For a program that has an `in` anywhere, it reads all of standard input before the run starts.
- With more than two arguments, it says what to give it on standard error, and exits with 2.
- On SIGINT or SIGTERM it stops between two instructions, prints the report so far and then
  `interrupted after N steps`, and ends by that signal. The report waits for a slow reader to take the
  output.
- If its output can't be written, as after `| head`, it stops the run and prints the same. It then gives
  the error, and exits with 1.
