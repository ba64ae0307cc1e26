; Two bugs, among uses of unset memory that are harmless.
main:
    call   make_point
    enter  16
    copy   sp, r1, 16       ; Copies the unset y and the padding, which is fine.
    load4  r2, [sp]
    print  r2               ; x was set.
    load1  r2, [sp+8]
    and    r3, r2, 1        ; The flags that weren't set are masked off.
    print  r3
    and    r3, r2, 2
    beq    r3, 0, .sum      ; A bug: this flag was never set.
    print  -1
.sum:
    call   sum
    print  r1               ; This is where the bug in sum first matters.
    halt

; Returns a point in r1. It has an x and a y of 4 bytes each, and a byte of flags.
make_point:
    alloc  r1, 16
    store4 [r1], 42
    load1  r2, [r1+8]
    or     r2, r2, 1        ; Sets one flag, and leaves the other seven unset.
    store1 [r1+8], r2
    ret

; Returns 3 + 2 + 1 in r1.
sum:
    enter  8                ; A bug: the total is never cleared.
    mov    r2, 3
.loop:
    load8  r1, [sp]
    add    r1, r1, r2
    store8 [sp], r1
    sub    r2, r2, 1
    bne    r2, 0, .loop
    ret
