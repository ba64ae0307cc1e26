#!/bin/sh
# Interrupts the built demo in programs that would run almost for ever.
set -eu

. test/setup.sh

fail() { echo "$1"; cat errors; exit 1; }

# Takes a signal, a file and maybe a pipe to read, and sends the signal after a second.
interrupt() {
  code=0
  timeout --foreground --preserve-status -k 20 -s "$1" 1 ./demo "$2" <> "${3:-/dev/null}" || code=$?
  echo "$code" > code
}

# Takes the exit code that the signal should give, and sets `steps`.
check_end() {
  steps=$(tail -n 1 errors | sed -n 's/^interrupted after \([0-9]*\) steps$/\1/p')
  [ -n "$steps" ] || fail "the last line doesn't say that it was interrupted"
  [ "$(cat code)" = "$1" ] || fail "it exited with $(cat code), not $1"
}

save counter.asm 'again: sub r1, r1, 1 / bne r1, 0, again'
interrupt INT counter.asm 2> errors
check_end 130
diff - errors <<END
$((steps / 2))x, first at step 2: a branch depends on unset bits at line 2 (\`bne r1, 0, again\`) in again
  from r1, as it was when the machine started
warnings: $((steps / 2)), suppressed: 0, findings: 1
interrupted after $steps steps
END

# Both streams go to one file, so this shows that all of the output comes before the report.
save printing.asm 'again: sub r1, r1, 1 / print r1 / bne r1, 0, again'
interrupt INT printing.asm > both 2>&1
tail -n 6 both > errors
check_end 130
seq 1 $(((steps + 1) / 3)) | sed 's/^/-/' > wanted
head -n -6 both | cmp - wanted

# It stops soon, however long each step takes and whenever the slow steps begin. A loop that's quiet
# and quick comes first.
for slow in 'mov r2, 1' 'write r1, 20000000' 'fill r1, r3, 60000000' 'copy r1, 8, 60000000' \
    'free r1 / alloc r1, 60000000 / store8 [r1], 1' 'call frame'; do
  save slow.asm "alloc r1, 60000000 / and r3, r3, 1 / mov r5, 9000000 / quick: sub r5, r5, 1 / bne r5, 0, quick / again: $slow / jump again / frame: enter 1000000 / ret"
  interrupt TERM slow.asm > /dev/null 2> errors
  check_end 143
done

# A reader that's behind still gets all of the output.
save bytes.asm 'again: out 65 / jump again'
interrupt INT bytes.asm 2> errors | { sleep 4; wc -c; } > count
check_end 130
[ "$(cat count)" = $(((steps + 1) / 2)) ] || fail "$(cat count) bytes came out"

# Output appears at once, even if no more follows it.
save silent.asm 'print 7 / again: jump again'
timeout --foreground -s KILL 1 ./demo silent.asm > output || true
echo 7 | diff - output

# If nobody reads the output any more, the report still comes.
timeout 20 ./demo printing.asm 2> errors | head -n 1 > output
echo -1 | diff - output
grep -q '^warnings: .*, findings: 2$' errors || fail "there's no report"
grep -q '^interrupted after' errors || fail "it doesn't say that the report is unfinished"

# Ctrl-C at a terminal ends the reader too.
interrupt INT bytes.asm 2> errors | timeout 2 sleep 9 || true
check_end 130

# It can be interrupted while it waits for input.
save reading.asm 'in r1'
mkfifo open
interrupt INT reading.asm open 2> errors
check_end 130
diff - errors <<'END'
warnings: 0, suppressed: 0, findings: 0
interrupted after 0 steps
END
