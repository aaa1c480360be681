test "each field comes from the bits that the manual gives" {
  add = decode(0x2012_0003) else panic("add r1, r2, r3")
  expect (add.opcode, add.a, add.b, add.c) == (:add, 1, 2, 3)

  load = decode(0x304f_fffe) else panic("ld r4, [sp-2]")
  expect (load.opcode, load.a, load.b, load.n) == (:load, 4, sp, -2)

  call = decode(0x510f_fffe) else panic("call 0xffffe")
  expect (call.opcode, call.address) == (:call, 0xf_fffe)
}

test "every opcode has a code of its own" {
  opcode = each(Opcode.all)
  expect decode(u32(opcode.code) << 24)?.opcode == opcode
}

test "erased flash, zeros and stray operand bits aren't instructions" {
  word: u32 = each(0xffff_ffff, 0, 0x0200_0001, 0x2012_0013, 0x5110_0000, 0x3211_0000)
  expect decode(word) is none
}

test "code addresses wrap around" {
  expect address_after(5, -3) == 3
  expect address_after(0, -2) == rom_words - 1
  expect address_after(rom_words - 1) == 0
}

test "an image is made of little-endian words" {
  image = read_image([1, 2, 3, 4, 0, 0, 0, 2])
  expect (image.size(), image.word(0), image.word(1)) == (2, 0x0403_0201, 0x0200_0000)
  expect read_image([1, 2, 3]) fails :partial_word
  expect read_image(List.filled(4 * rom_words + 4, u8(0))) fails :too_large
}
