#!/bin/sh
# Runs the built demo: what it prints and how it exits, on small programs and on large ones.
set -eu

. test/setup.sh

# Takes the exit code and the arguments, and reads what standard error should hold. The file `input`
# is piped to the demo.
: > input
check() {
  wanted=$1
  shift
  code=0
  cat input | ./demo "$@" > output 2> errors || code=$?
  diff - errors
  [ "$code" = "$wanted" ] || { echo "demo $* exited with $code, not $wanted"; exit 1; }
}

# With no arguments, it runs its sample.
check 1 <<'END'
1x, first at step 16: a branch depends on unset bits at line 12 (`beq r3, 0, .sum`) in main
  from the 16-byte block at 0x101000, made at line 21 (`alloc r1, 16`) in make_point, called from line 3
1x, first at step 36: output depends on unset bits at line 16 (`print r1`) in main
  from the 8-byte stack frame at 0x100fe0, made at line 30 (`enter 8`) in sum, called from line 15
warnings: 2, suppressed: 0, findings: 2
END
printf '42\n1\n6\n' | diff - output

check 2 one two three <<'END'
give an assembly file and maybe a suppression file, or none for the sample
END
diff /dev/null output

save quiet.asm 'print 7'
check 0 quiet.asm <<'END'
warnings: 0, suppressed: 0, findings: 0
END
echo 7 | diff - output

save nodes.asm 'main: mov r9, 1000000 / .loop: call new_node / load1 r2, [r1] / out r2 / sub r9, r9, 1 / bne r9, 0, .loop / halt / new_node: call xmalloc / ret / xmalloc: alloc r1, 16 / ret'
check 1 nodes.asm <<'END'
1000000x, first at step 8: output depends on unset bits at line 4 (`out r2`) in main
  from the 16-byte block at 0x101000, made at line 10 (`alloc r1, 16`) in xmalloc, called from line 8, from line 2
warnings: 1000000, suppressed: 0, findings: 1
END

save known '; known / output main new_node / output new_node * / * * xmalloc / branch * * / * nowhere *'
check 0 nodes.asm known <<'END'
warnings: 1000000, suppressed: 1000000, findings: 0
unused suppression at line 3
unused suppression at line 5
unused suppression at line 6
END

save wrong '* * * / jump * *'
check 1 quiet.asm wrong <<'END'
error: suppression at line 2: `jump` isn't branch, address, output or *
END

save crash.asm 'main: call f / f: call g / g: print r3 / free 1'
save in_f '* f *'
check 1 crash.asm in_f <<'END'
warnings: 1, suppressed: 1, findings: 0
error: no block starts at 0x1, at line 4 (`free 1`) in g, called from line 2, from line 1
END
echo 0 | diff - output

# If the last of the output can't be written, that's the error, and the run wasn't cut short.
for ended in quiet.asm crash.asm; do
  code=0
  ./demo "$ended" in_f > /dev/full 2> errors || code=$?
  [ "$code" = 1 ] || { echo "demo $ended exited with $code on a full disk"; exit 1; }
  grep -q '^warnings: ' errors
  [ "$(grep -c '^interrupted\|^error' errors)" = 1 ]
  [ "$(tail -n 1 errors)" = 'error: "standard output": the disk is full' ]
done

# One warning with a million sources.
save wide.asm 'mov r2, 1000000 / next: alloc r1, 64 / sub r2, r2, 1 / bne r2, 0, next / write 0x101000, 64000000'
check 1 wide.asm <<'END'
1x, first at step 3000002: output depends on unset bits at line 5 (`write 0x101000, 64000000`) in next
  from the 64-byte block at 0x101000, made at line 2 (`alloc r1, 64`) in next
    in bytes 0-63 (64 in all)
warnings: 1, suppressed: 0, findings: 1
END

# The maximum of a million bytes, of which only the last was never set.
save maximum.asm 'alloc r1, 1000000 / fill r1, 7, 999999 / mov r2, 0 / mov r3, 0 / next: load1 r4, [r1+r2] / ltu r5, r3, r4 / cmov r3, r5, r4 / add r2, r2, 1 / bltu r2, 1000000, next / print r3'
check 1 maximum.asm <<'END'
1x, first at step 5000005: output depends on unset bits at line 10 (`print r3`) in next
  from the 1000000-byte block at 0x101000, made at line 1 (`alloc r1, 1000000`)
warnings: 1, suppressed: 0, findings: 1
END
echo 7 | diff - output

save reading.asm 'in r1 / beq r1, -1, done / print r2 / done: halt'
check 0 reading.asm <<'END'
warnings: 0, suppressed: 0, findings: 0
END

printf x > input
check 1 reading.asm <<'END'
1x, first at step 3: output depends on unset bits at line 3 (`print r2`)
  from r2, as it was when the machine started
warnings: 1, suppressed: 0, findings: 1
END

# A program gets every byte as it was, however they arrive, and then -1 each time that it asks.
save echo.asm 'next: in r1 / beq r1, -1, end / out r1 / jump next / end: in r1 / print r1'
{ printf '\357\273\277\r\n'; for n in $(seq 0 255); do printf "\\$(printf %o "$n")"; done; seq 1 900000; } > input
{ cat input; echo -1; } > wanted
cat input | ./demo echo.asm 2> errors | cmp - wanted
./demo echo.asm < input 2> errors | cmp - wanted
{ seq 1 200; echo -1; } > wanted
for n in $(seq 1 200); do echo "$n"; sleep "0.0$((n % 2))"; done | ./demo echo.asm 2> errors | cmp - wanted

# One with no `in` leaves its input unread, and doesn't wait for a pipe that stays open.
save no_in.asm 'in: print 7 ; in r1'
{ ./demo no_in.asm > output 2> errors; cmp - input; } < input
mkfifo open
timeout 20 ./demo no_in.asm <> open > output 2> errors
echo 7 | diff - output
