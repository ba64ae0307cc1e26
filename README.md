# bittracker
Reading memory that was never set causes bugs that come and go. This package finds them in programs for
a small invented machine, which you write in its assembly language. It runs your program, and keeps a
*shadow* for every bit of the registers and memory, which says whether that bit has been set. What an
unset bit happens to hold is called *garbage*.

Copying unset bits is quiet, and so is computing with them. You get a *warning* only when one affects a
branch, an address or output. The warning names the instruction that used the bit, and its *source*,
which is usually the stack frame or the allocated block that it came from. A *report* groups the warnings
into one *finding* for each bug, and a *suppression* hides a bug that you already know about.

## Using it from a program
In your own project, run `stet add DIR local/bittracker`, where DIR is this folder. Then assemble your
text, run it on a new machine, and add each warning to a report. Save this as src/main.stet, and run it
with `stet run src/main.stet`. It prints the report, and then the two numbers that the machine printed.

```stet
import local/bittracker { Machine, Report }

const source = """
  alloc r1, 8
  load1 r2, [r1]     ; Reading unset memory is fine.
  or    r2, r2, 1    ; This sets one bit.
  and   r3, r2, 1
  print r3           ; Fine, since the rest are masked off.
  print r2           ; Not fine.
  """

fn main() {
  var machine = Machine.new(bittracker.assemble(source)), report = Report.new()
  _ = machine.run(warning => report.add(warning))
  Console.print("{report}")
  Console.print(machine.output.utf8_lossy())
}
```
```text
1x, first at step 6: output depends on unset bits at line 6 (`print r2`)
  from the 8-byte block at 0x101000, made at line 1 (`alloc r1, 8`)
warnings: 1, suppressed: 0, findings: 1
1
1
```

## Using the demo
The demo checks an assembly file, so you don't have to write any Stet. Build it in this folder, and try it
on demo/point.asm, which has two bugs. That's also what it runs if you give it no file. The program's
output goes to standard output, and then the report goes to standard error.

```console
$ stet build demo/main.stet -o tmp/demo --quiet
$ tmp/demo demo/point.asm
42
1
6
1x, first at step 16: a branch depends on unset bits at line 12 (`beq r3, 0, .sum`) in main
  from the 16-byte block at 0x101000, made at line 21 (`alloc r1, 16`) in make_point, called from line 3
1x, first at step 36: output depends on unset bits at line 16 (`print r1`) in main
  from the 8-byte stack frame at 0x100fe0, made at line 30 (`enter 8`) in sum, called from line 15
warnings: 2, suppressed: 0, findings: 2
```

A file of [suppressions](#suppressions) may follow the program. This one hides the branches in `main`
that depend on memory from `make_point`.

```console
$ echo 'branch main make_point' > tmp/known
$ tmp/demo demo/point.asm tmp/known
42
1
6
1x, first at step 36: output depends on unset bits at line 16 (`print r1`) in main
  from the 8-byte stack frame at 0x100fe0, made at line 30 (`enter 8`) in sum, called from line 15
warnings: 2, suppressed: 1, findings: 1
```

The demo exits with 1 if there's a finding or the program crashes, and with 0 after a clean run. A program
that has an `in` gets the demo's standard input, and output is written as the run goes on. If a bug keeps
the program running, press Ctrl-C to get the report so far.

## Limits
- **A freed block, a frame that has returned or a neighboring block is quiet to read if its bits are
  set.** Memory keeps its shadow until it's allocated again, so a use after free or a read past the end
  isn't reported as such.
- **What's loaded through an unset address has only the shadow of the memory that was read.** The address
  gets a warning, but if you suppress that, garbage can choose your output with no finding.
- **Garbage that cancels out can give a false warning, and so can `mul`, `div` and `rem`.** Examples are
  `(x + y) - y`, a swap by three `xor`s, and the low four bits of `(x & 0xf0) rem 1000`. Such garbage can
  also take the blame from a real bug, since a warning names one source for each bit. The warning's
  `suspects` still has the real source.
- **A report is for one program.** If you add the warnings of two, their bugs are merged by line number.
- **A label is an instruction's number, and reserves no memory.** So labels that are used as globals
  overlap. Give each global its own address below 4096.
- **Three kinds of run are slow.** A million rounds of packing a flag from a new block into one word took
  18 s. A million warnings under 1,000 suppressions took 14 s. Allocating and freeing 60 MB 100,000 times
  took 27 s.

## What's proved
The compiler proves that no unset bit affects a branch, an address or output without a warning, and that
a report counts every source that a warning names, unless you suppress it. That a warning names the right
source is only tested. The exact statements follow, in the terms of the [reference](#reference). A source's
*maker* is the `enter` or `alloc` that made it, or else its register or unreserved memory.

These are proved of a whole run, in proved.stet, machine.stet and meaning.stet.
- If a new machine's run, with no `max_bytes`, gives no warning, not even a suppressed one, then with any
  other word for `garbage` it takes as many steps, writes the same output, and halts, pauses or faults
  just the same.
- `r0` to `r15` and all of memory start out unset. Each instruction then does what the table of
  instructions says. meaning.stet spells that out, with the shadows.
- `warn` is called, in order, for each branch whose comparison is unset, and for each jump target,
  address, size or output that has an unset bit. Two things don't count, since they can't matter: the
  start of a range that's known to be empty, and the top bit of `r1` in an address such as `[r1+r1]`.
- `warn` is called for nothing else, so never for what's merely copied or computed with.
- A `cmov` never warns or faults, and changes only `d`. If the set bits of `c` decide it, `d` gets the
  chosen value with just that value's shadow. In any case, a bit that it leaves set is the same whatever
  garbage its operands held.
- A load or a store warns only if other garbage in its operands' unset bits could really move it.
- A warning, a fault, a frame and a block are each recorded with the instruction that's running, its 8
  innermost calls, and whether there are more. That this record reaches you unchanged, and that a
  warning has the right `step`, is only tested.

These are proved of a report, in report.stet and suppression.stet.
- Each source that a warning names is counted in the finding for its use, instruction, maker and
  innermost calls, unless a suppression matches that very source.
- If a suppression matches one of a warning's suspects, the same goes for every suspect.
- A warning adds one to each of those findings, however many of its sources belong there, and changes
  no other finding.
- Findings keep their order and their first warning.
- A warning counts as suppressed exactly if none of those sources and suspects is left unsuppressed.

These are proved of memory, in memory.stet and shadow.stet.
- A load, a store, a copy or a fill moves each bit with its shadow, even if ranges overlap or cross
  pages, and changes no other byte. So no write shows in another page through a shared one.
- A new frame or block is wholly unset, padding included, and no other byte changes.
- Exactly the mixed pages have a shadow page of their own, and `mixed_page_count` counts them.

These are proved of one operation, in proved.stet, tracking.stet and program.stet.
- A bit that's called set in the result of any operation is the same whatever garbage the operands'
  unset bits held.
- A bit that's masked by a known zero in `and`, or a known one in `or`, is set.
- Set operands give a set result.
- A comparison is called unset only if garbage could make it true and could make it false, supposing
  that each operand has garbage of its own.
- Other garbage in some of an operand's unset bits changes only the bits that they're said to reach
  (reach.stet). This leaves out `mul`, `div`, `rem`, `cmov` and a shift by an unset amount.
- Tracking where bits came from changes neither a result nor its shadow.
- When the assembler simplifies an instruction that has the same register twice, such as
  `xor r1, r1, r1`, the answer stays the same.

The proofs stop short in these places.
- Which sources and suspects a warning has is only tested. So it isn't proved of a whole run that a
  suppression hides no other bug.
- Reading the text of a program or of suppressions is only tested. So are the arithmetic itself
  (`compute` in word.stet), and the allocator's choice of where a block goes and whether it fits.
- It isn't proved that the package never panics. Some of its indexes and sums are checked at run time,
  and so is the rule that each unset bit of a result gets a source.
- `run` is proved for the `warn` functions that this project passes it, such as one that collects
  warnings and one that fails, and not for every possible one.

## What's only tested
- A warning names the right frames, blocks and registers. Random programs that move bytes run beside a
  model that labels each byte, memory is compared with a plain list of bytes, and sources in arithmetic
  and `cmov` are checked by flipping them. The same model checks each source's calls, and the bytes of a
  `write`. The [limits](#limits) and NOTES.md give the cases where the name can be wrong.
- A suppression hides no source that it doesn't match. Random programs mix four blocks, and are
  reported under each choice of suppressions, beside a plain machine that tries other garbage in each.
- In small cases, each operation says that no more bits are reached than must be. `mul`, `div`, `rem` and
  a shift by an unset amount leave none out.
- Pausing never changes a report. Reports of random programs are compared with those of paused runs, and
  with a slow, plain one. That also checks which warning and source a new finding keeps, the order of new
  findings, and which suppressions are unused. Reading suppressions and printing a report have examples.
- A page's sources take space only where they change, and suspects take space only for each maker.
- The rules for masks, sums, shifts and `cmov` call no more bits unset than they must. All garbage is
  tried in small cases.
- The assembler reads a program rightly, and the arithmetic is right. Random programs run beside a plain
  machine that reads the text itself.
- A program that imports the package can be released. Its release proves some of these claims again, so
  none of them needs a saved proof. slow/release.sh releases two, with an empty cache.
- Blocks never overlap, and `max_bytes` pauses a run when it should.
- Tests also cover all that the demo does, how much memory loading takes, what a Fault says, the wording
  of messages, and the calls that only read a machine, such as `byte_at`.

## Reference
### Calls
| Call | What it does |
|-|-|
| `assemble(source)` | Returns a Program, or fails with a SyntaxError. A Program's `reads_input()` says whether it has an `in`. |
| `Machine.new(program, options)` | Makes a machine with everything unset. Options has `input`, `stack_size` (1 MiB, and under 1 GiB), `heap_size` (64 MiB, and up to 3 GiB) and `garbage`, the word that fresh registers and memory really hold (0). |
| `run(warn, max_steps, max_bytes)` | Runs until it's `:halted`, or `:paused` after `max_steps`, if you give that. If you give `max_bytes`, it also pauses once it has copied, filled, written or reserved more than that. It calls `warn` with each Warning, and goes on unless `warn` fails. It fails with a Fault if the program crashes. |
| `output`, `take_output()` | What the program has written. |
| `register(n)`, `byte_at(address)` | A Word, with the `bits` that are held and a mask of those that are `unset`. |
| `steps`, `next_line()` | How many instructions have run, and the line of the next. |
| `mixed_page_count()` | How many 4 KiB pages need a shadow page of their own. Wholly set pages share one, and wholly unset pages another. |
| `Report.new(suppressions, depth)` | Makes an empty report, or fails with a SuppressionError. `depth` is how many of the innermost calls have to agree within a finding: 0 to 8, and 3 by default. |
| `add(warning)` | Adds a warning to a report. Call it from `warn`, which can go on to do anything else with the warning. The report outlasts a pause or a fault, and can be read or printed at any time. |
| `findings()` | Each Finding has a `count` of warnings, and the `first` of them, with just the one source. |
| `warning_count`, `suppressed_count`, `unused_suppressions()` | The report's totals, and the line of each suppression that has matched nothing. |

A Warning's fields are the `use`, the `step`, the instruction's `site`, and the bits' `sources`. For the
output of a `write`, `bytes` has the Offsets of each source's bytes. A bit that several sources reach
has just one in `sources`, and then `suspects` and `suspect_bytes` have them all. The Site of a warning, a
fault, a frame or a block has its `place`, up to 8 calls in `called_from`, and `has_more_calls`.
```text
output depends on unset bits at line 4 (`write r2, 16`) in main
  from the 16-byte block at 0x101000, made at line 10 (`alloc r1, 16`) in xmalloc, called from line 8, from line 2
    in bytes 0-7, 12 (9 in all)
```

### Suppressions
Each line is one suppression, of three words. They are a use (`branch`, `address` or `output`), a routine
where the bit was used, and a routine where it was made. Each may be `*`. NOTES.md has the exact rules for
findings and suppressions.
```text
output send new_packet   ; Its padding is never read.
* * legacy_alloc
```
If a suppressed source's garbage is mixed with other garbage, each source that no suppression matches is
still reported. Garbage that's been overwritten or masked off doesn't count. **Where the tracker can't
tell whether it matters, it's reported and not suppressed.** That happens when several bits hold the same
garbage, which may then cancel out, as in `(x + y) - y`. It also happens in a `mul`, `div` or `rem` of
words with more than 8 unset bits in all.

### The machine
The machine has 64-bit registers `r0` to `r15`, and a stack pointer `sp` that a program can only read. Memory
is little-endian, and needs no alignment. Its first 4096 bytes are for globals, then comes the stack,
and then the heap.

A line is `label: instruction ; comment`, and each part is optional. A label that starts with a dot
is local to the last one that doesn't, which names a routine. A label may be of any length. Below, `d`
is a register, and any other operand is a register, a label or a number such as `-7` or `0xff`. An
address is `[x]`, `[x+y]` or `[x-8]`.

| Instruction | What it does |
|-|-|
| `mov d, x` | Copies a value. |
| `cmov d, c, x` | Copies `x` if `c` isn't zero, and otherwise leaves `d` as it was. It never warns. If garbage decides whether `c` is zero, each bit of `d` that could go either way is unset. |
| `and`, `or`, `xor`, `add`, `sub`, `mul d, x, y` | The usual, wrapping around. |
| `div`, `rem d, x, y` | Unsigned. Dividing by 0 gives -1, with `x` left over. |
| `shl`, `shr`, `sar d, x, y` | Shifts by the low 6 bits of `y`. `sar` keeps the sign. |
| `eq`, `lt`, `ltu d, x, y` | Gives 1 or 0. A `u` means unsigned. |
| `beq`, `bne`, `blt`, `bge`, `bltu`, `bgeu x, y, label` | Compares and branches. |
| `jump x`, `call x`, `ret` | A call takes 8 bytes of stack, and `ret` puts `sp` back as it was. |
| `load1`, `load2`, `load4`, `load8 d, [address]` | Loads that many bytes, and fills the rest with zeros. |
| `store1`, `store2`, `store4`, `store8 [address], x` | Stores the low bytes of `x`. |
| `copy to, from, size` | Copies bytes. The ranges may overlap. |
| `fill to, x, size` | Fills bytes with the low byte of `x`. |
| `enter size` | Makes an unset stack frame at `sp`, which it lowers by whole words. |
| `alloc d, size`, `free x` | Makes an unset block on the heap, or frees one. |
| `in d` | Reads a byte of input, or -1 at its end. |
| `out x`, `print x`, `write from, size` | Writes the low byte of `x`, a signed number and a newline, or bytes of memory. |
| `halt` | Stops, as running past the last line does. |

The shadow rules are exact for one instruction on unrelated operands, except that `mul`, `div` and
`rem` may call too many bits unset. A register may also be both operands of a mask, `xor`, `add`,
`sub`, a comparison, a branch or an address, or any operands of a `cmov`. Otherwise the rules don't know
that two operands hold the same garbage, so `xor r1, r1, r1` is set, but the `xor` of a register and its
copy isn't, and `shr r1, r1, r1` may lead to a false warning.

### Speed and space
bench/main.stet times the machine. On one core of a small server, an instruction takes 2 to 3 ns in
arithmetic on set values, 6 to 13 ns in code that's full of calls or stores, and 20 to 30 ns in a loop
over unset values.

With two million live blocks, an `alloc` and a `free` take under 1 µs together. Filling all 4 GiB of the
largest machine and then copying it takes about 7 s. A `mul`, `div` or `rem` that mixes unset bits from
two sources takes 2 to 10 µs. Giving a warning and adding it to a report takes about 0.4 µs. The
[limits](#limits) give three kinds of run that are far slower.

Where garbage from different makers meets in a bit, an instruction takes 0.1 to 0.3 µs more, and another
10 ns for each maker that has reached the word. A maker here is an `enter` or `alloc` under one chain of
calls, or a register. A warning about such a word takes about 0.3 µs more for each. The word takes 64
bytes for each maker, or up to 64 times that if each bit is from another of its blocks. Copies of the word
share that space.

A program takes about 150 bytes for each instruction, and one copy of a long label.

A page costs about 90 bytes until it's written, so setting a gibibyte takes 1.07 GiB. A mixed page
takes another 4 KiB, which is reused but never given back. Until a page is wholly set, it also takes 64
bytes for each place where its source changes, up to 32 KiB, and more for a word with several sources.
A report takes about 1 KiB for each finding, and nothing for a warning that repeats one. There's no table
of past chains.
