test "each format is encoded as the manual says" {
  source = "ret; push sp; mov r1, r2; xor r1, r2, r3; li r4, -1; ld r4, [sp-2]; st r0, [r1+0x10]"
  expect assemble(source).words
    == [0x0200_0000, 0x32f0_0000, 0x1012_0000, 0x2512_0003, 0x1140_ffff, 0x304f_fffe, 0x3101_0010]
}

test "labels name targets, and those with no period are listed" {
  assembled = assemble("main: call .helper  # a comment\n.top: beq r1, r2, .top\n.helper:\nword 7")
  expect assembled.words == [0x5100_0002, 0x4012_ffff, 7]
  expect assembled.function_list == "0x00000 main\n"
}

test "a mistake is refused" {
  source = each("fly r0", "push r15", "mov r0", "li r0, 32768", "jmp nowhere", "f: ret; f: ret")
  expect assemble(source) fails BadStatement { .. }
}

test "a branch to the lowest number there is gets refused" {
  expect assemble("bne r0, r1, -9223372036854775808") fails BadStatement { .. }
}

test "targets go in the list, and not in the image" {
  assembled = assemble("f: callr r1 -> f .out 0x99; .out: ret")
  expect assembled.words == assemble("callr r1; ret").words
  expect assembled.function_list == "0x00000 f\n0x00000 -> 0x00000 0x00001 0x00099\n"
  expect assemble("jr r1 -> nowhere") fails BadStatement { .. }
}

test "li can load a label's address" {
  expect assemble("li r1, .out; jr r1; .out: ret").words == assemble("li r1, 2; jr r1; ret").words
}
