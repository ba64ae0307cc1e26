#!/bin/sh
# Measures the built demo's peak memory, which should grow only where README.md says that it does.
set -eu

[ -x /usr/bin/time ] || { echo "GNU time isn't installed" > "$SKIP_FILE"; exit 0; }

. test/setup.sh

# Runs a command, and prints its peak in kilobytes.
peak() {
  /usr/bin/time -o peak -f %M "$@" < /dev/null > /dev/null 2> errors || true
  tail -n 1 peak
}

# Takes a limit in kilobytes, and the command.
check() {
  limit=$1
  shift
  used=$(peak "$@")
  [ "$used" -le "$limit" ] || { echo "$* took $used KB, which is over $limit"; exit 1; }
}

# What the runtime may vary by.
slack=1000

save known '* * legacy'
mixing() {
  save mixing.asm "main: alloc r1, 8 / load8 r3, [r1] / mov r5, $1 / .next: call legacy / load8 r2, [r1] / add r3, r2, r3 / free r1 / sub r5, r5, 1 / bne r5, 0, .next / print r3 / halt / legacy: alloc r1, 8 / ret"
}

mixing 1000
few=$(peak ./demo mixing.asm known)
mixing 1000000
check $((few + slack)) ./demo mixing.asm known
diff - errors <<'END'
1x, first at step 8000004: output depends on unset bits at line 10 (`print r3`) in main
  from the 8-byte block at 0x101000, made at line 1 (`alloc r1, 8`) in main
warnings: 1, suppressed: 0, findings: 1
END

# Frames of ever more sizes and addresses, each in other bits of the total.
frames() {
  save frames.asm "main: mov r5, $1 / .next: call legacy / mul r4, r5, 0x9e3779b97f4a7c15 / and r2, r2, r4 / xor r3, r2, r3 / sub r5, r5, 1 / bne r5, 0, .next / print r3 / halt / legacy: and r4, r5, 1023 / enter r4 / enter 8 / load8 r2, [sp] / ret"
}

frames 1000
few=$(peak ./demo frames.asm known)
frames 200000
check $((few + slack)) ./demo frames.asm known
grep -qx '  from r3, as it was when the machine started' errors

# Output isn't kept, whether it comes in small pieces or large ones.
save printing.asm 'again: sub r1, r1, 1 / print r1 / bne r1, 0, again'
check 10000 timeout 2 ./demo printing.asm
save writing.asm 'fill 0, 0, 1000000 / again: write 0, 1000000 / jump again'
check 20000 timeout 2 ./demo writing.asm

letters() { head -c "$1" /dev/zero | tr '\0' a; }
label=$(letters 50000)

{ echo "$label:"; yes 'mov r1, 1' | head -n 20000; } > long.asm
check 50000 ./demo long.asm
echo 'print r2' >> long.asm
check 50000 ./demo long.asm
cmp - errors <<END
1x, first at step 20001: output depends on unset bits at line 20002 (\`print r2\`) in $label
  from r2, as it was when the machine started
warnings: 1, suppressed: 0, findings: 1
END

# Whatever is long in a program, and whatever is repeated, loading takes memory in proportion to the
# text. Each of these is a first line, and one to repeat, in which & is a count.
for size in 60 600 60000; do
  name=$(letters "$size")
  for shape in "$name:|ret" "$name:|call 0" "$name:|.l&:" "$name:|.l&: jump .l&" \
      ".$name:|ret" "; $name|l&: ret" "out $(echo "$name" | tr a 0)|out &"; do
    { echo halt; echo "${shape%|*}"; seq 1 20000 | sed "s/.*/${shape#*|}/"; } > shape.asm
    check $((5000 + 100 * $(wc -c < shape.asm) / 1024)) ./demo shape.asm
    echo 'warnings: 0, suppressed: 0, findings: 0' | diff - errors
  done
done
