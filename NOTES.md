# Notes

## Open questions
- **Is a register that's parked in a global variable "only saved and restored"?** Here it isn't,
  since other code can read the variable. A save is a copy to another register or to the stack.
- **How far can a pointer reach?** If any store could hit any word, no routine that saves a register
  and writes to memory would preserve it. So two things are assumed. A pointer that a routine is
  given doesn't point at stack words that it or its callees reach through sp. A pointer that's made
  from sp stays in the frame where it began.

## Rules that must always hold
1. A register that is only saved and restored is never reported as an argument.
2. A register is called preserved only if every returning path gives back its original value.
3. The signatures don't depend on the order in which functions are listed.
4. If a routine needs a value from me, its signature lists it, or warns that it may take more.
5. A changed value is called a result exactly when some caller goes on to use it.
6. No image, however damaged, crashes or hangs the command.
