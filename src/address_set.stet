// A set of the addresses in an image, with a bit for each.
import ./places { each_bit }
import ./processor { Address }

pub type AddressSet { words: List<u64> }

pub fn AddressSet.new(image_size: Int) -> AddressSet {
  AddressSet { words: List.filled(image_size.ceil_div(64), u64(0)) }
}

// Each word has the bits for 64 addresses.
pub fn AddressSet.of_words(take words: List<u64>) -> AddressSet { AddressSet { words } }

pub inline fn AddressSet.has(self, at: Address) -> Bool { @words[at >> 6] & bit_of(at) != 0 }

pub inline fn AddressSet.add(edit self, at: Address) { @words[at >> 6] |= bit_of(at) }

pub inline fn AddressSet.remove(edit self, at: Address) { @words[at >> 6] &= ~bit_of(at) }

inline fn bit_of(at: Address) -> u64 { u64(1) << (at & 63) }

// The highest address below `end` that isn't in the set.
pub inline fn AddressSet.last_missing_before(self, end: Int) -> Address? {
  var at = end - 1
  while at >= 0 {
    missing = ~@words[at >> 6] <<% (63 - (at & 63))
    if missing != 0 { return at - missing.leading_zeros() }
    at = (at & ~63) - 1
  }

  none
}

// The addresses, in order.
pub fn AddressSet.list(self) -> List<u32> {
  var addresses = List<u32>()
  for index, word in @words { each_bit(word, bit => addresses.push(u32(64 * index + bit))) }
  addresses
}

// Numbers a set's addresses in order. `counts` has how many come before each of its words.
pub type Numbering { pub readonly set: AddressSet, counts: List<u32> }

pub fn Numbering.new(take set: AddressSet) -> Numbering {
  var count = 0
  counts = set.words.map(word => u32(replace(edit count, count + word.count_ones())))
  Numbering { set, counts }
}

pub inline fn Numbering.number_of(self, at: Address) -> Int {
  require @set.has(at)

  @counts[at >> 6] + (@set.words[at >> 6] & (bit_of(at) - 1)).count_ones()
}
