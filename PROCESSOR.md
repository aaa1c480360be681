# The Platen processor

Platen is an invented 32-bit controller. Every address counts words, not bytes.

- **Code** is in a ROM of up to 2^20 words, one instruction to a word. An image is a dump of that
  ROM from address 0, in little-endian order. Code can't read or write the ROM.
- **Data** is in a separate memory of 2^32 words, which holds the stack. The stack grows downward.
- **Registers** are `r0` to `r14`, and `sp`, which is number 15. There are no flags.
- **Return addresses** are kept inside the processor, so `call` and `ret` don't move `sp`. When a
  routine starts, `[sp+0]` is the last word that its caller pushed.
- **Interrupts** may overwrite any word below `sp`, between any two instructions. They change nothing
  else.

## Instructions

| Bits | 31-24 | 23-20 | 19-16 | 3-0 | 15-0 | 19-0 |
|-|-|-|-|-|-|-|
| Field | opcode | a | b | c | n, which is signed | address |

A bit that an instruction doesn't use has to be 0. Any other word stops the processor, as erased
flash does. Arithmetic wraps around, and so do code addresses.

| Opcode | Instruction | What it does |
|-|-|-|
| 01 | `halt` | Stops the processor |
| 02 | `ret` | Returns to the instruction after the latest call |
| 10 | `mov a, b` | a = b |
| 11 | `li a, n` | a = n |
| 12 | `lui a, n` | a = n << 16 |
| 13 | `addi a, b, n` | a = b + n |
| 20 to 22 | `add`, `sub`, `mul` `a, b, c` | a = b + c, b - c, b * c |
| 23 to 25 | `and`, `or`, `xor` `a, b, c` | a = b & c, b \| c, b ^ c |
| 26, 27 | `shl`, `shr` `a, b, c` | a = b shifted by the low five bits of c, filling with zeros |
| 30 | `ld a, [b+n]` | a = the word at b + n |
| 31 | `st a, [b+n]` | The word at b + n = a |
| 32 | `push a` | `addi sp, sp, -1`, and then `st a, [sp+0]` |
| 33 | `pop a` | `ld a, [sp+0]`, and then `addi sp, sp, 1` |
| 34 | `in a, n` | a = a word from device n |
| 35 | `out a, n` | Sends a to device n |
| 40 to 42 | `beq`, `bne`, `blt` `a, b, n` | Skips n instructions if a = b, a ≠ b, or a < b as signed numbers |
| 50 | `jmp address` | Goes to the address |
| 51 | `call address` | Calls the routine at the address |
| 52 | `jr a` | Goes to the address in a |
| 53 | `callr a` | Calls the routine at the address in a |
