// Finds the jumps and calls through a register that was just loaded with a constant.
import ./processor { Address, Image, Opcode, address_after, decode, rom_words }
import ./targets { TargetRange }

// Where the instruction at `at` goes if the one before it has just run, and that's in the image.
pub inline fn loaded_target(image: Image, at: Address) -> Address? {
  word = image.word(at)
  if u8(word >> 24) != Opcode.jump_register.code and u8(word >> 24) != Opcode.call_register.code {
    return none
  }

  before = (at - 1).floor_mod(rom_words)
  if before >= image.size() { return none }
  (load, jump) = (try decode(image.word(before)), try decode(word))
  target = Int(load.n).floor_mod(rom_words)
  if load.opcode == :load_constant and load.a == jump.a and target < image.size() {
    target
  } else {
    none
  }
}

// In order of address, whether or not they're reached.
pub fn find_loaded(image: Image) -> List<TargetRange> {
  var found = List<TargetRange>()
  for at in 0..image.size() {
    if loaded_target(image, at) is some(to) { found.push(TargetRange { at, first: to, last: to }) }
  }

  found
}
