# A little of a scanner's firmware, in which no two routines agree on a convention.

reset:
  li r3, 64
  push r3              # how many lines
  li r7, 0x400         # where to put them
  call scan_page
  out r1, 9
  halt

# Takes the line count on the stack, and pops it. Returns a checksum in r1.
scan_page:
  push r4
  push r5
  ld r4, [sp+2]
  xor r5, r5, r5
.line:
  call read_line
  add r5, r5, r2
  li r9, 1
  call .step_motor
  addi r4, r4, -1
  li r0, 0
  bne r4, r0, .line
  mov r1, r5
  pop r5
  pop r4
  addi sp, sp, 1
  ret

# Stores a line's one pixel at r7, moves r7 on, and returns the pixel in r2.
read_line:
  in r2, 1
  st r2, [r7+0]
  addi r7, r7, 1
  ret

# Nobody listed this one. It keeps r4 in r6 while it works.
.step_motor:
  mov r6, r4
  in r4, 2
  add r4, r4, r9
  out r4, 2
  mov r4, r6
  ret

# It looks as if it saves r7, but it passes the slot to be filled in.
read_pixel:
  push r7
  mov r7, sp
  call read_line
  pop r7
  ret
