import /tools/assemble/assembler { assemble, image_of }

fn pairs_in(words: [u32]) -> List<(Int, Int)> {
  find_loaded(image_of(words)).map(range => (range.at, range.first))
}

test "an li just before a jr or a callr of its register gives the target" {
  (opcode, register) = (each("jr", "callr"), each("r0", "r5", "sp"))
  source = "li {register}, 3; {opcode} {register}; li {register}, 0; {opcode} {register}"
  expect pairs_in(assemble(source).words) == [(1, 3), (3, 0)]
}

test "no other way of making the address does, nor a constant outside the image" {
  making = each(
    "li r4, 0",
    "lui r5, 0",
    "addi r5, r5, 0",
    "in r5, 0",
    "li r5, 0; out r1, 1",
    "word 0x11510000",  // an li with a stray bit
    "li r5, 3",
    "li r5, -1",
    "",
  )
  expect pairs_in(assemble("{making}; {each("jr", "callr")} r5; ret").words).is_empty()
}

test "nor does an li before a word that only has the opcode of a jr or a callr" {
  expect pairs_in(assemble("li r5, 0; word {each("0x52500001", "0x53510000")}").words).is_empty()
}

test "in a full ROM, negative constants wrap around, and so does the word before address 0" {
  start = assemble("jr r1; li r2, -1; callr r2; li r3, -32768; jr r3").words
  image = start + List.filled(rom_words - 6, u32(0)) + assemble("li r1, 32767").words
  expect pairs_in(image) == [(0, 0x7fff), (2, 0xf_ffff), (4, 0xf_8000)]
  expect pairs_in(image[..rom_words - 1]) == [(4, 0xf_8000)]
}
