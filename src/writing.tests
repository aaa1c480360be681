import ./places { Place }
import ./processor { Address, address_text }

test "an address is written as address_text gives it" (address: Address) {
  var out = List<u8>()
  add_address(edit out, u32(address))
  expect out.utf8_lossy() == " {address_text(address)}"
}

fn written(all: [Place]) -> (Text, Text) {
  var set = Places {}, list = List<u8>(), column = List<u8>()
  for place in all { set = set.union(Places.of(place)) }
  add_list(edit list, set)
  add_column(edit column, set)
  (list.utf8_lossy(), column.utf8_lossy())
}

test "three or more registers in a row are a range, in a column" {
  expect written([:register(3), :register(4)]) == ("r3, r4", "r3 r4         ")
  expect written([:register(12), :register(13), :register(14), :register(0)])
    == ("r0, r12, r13, r14", "r0 r12-r14    ")
}

test "slots follow the registers, from the lowest up" {
  expect written([:slot(45), :slot(-46), :slot(0), :slot(-1), :register(1)])
    == ("r1, [sp-46], [sp-1], [sp+0], [sp+45]", "r1 [sp-46] [sp-1] [sp+0] [sp+45]  ")
}
