// A set of the addresses in an image, with a bit for each.
import ./processor { Address }

pub type AddressSet { words: List<u64> }

pub fn AddressSet.new(image_size: Int) -> AddressSet {
  AddressSet { words: List.filled(image_size.ceil_div(64), u64(0)) }
}

pub inline fn AddressSet.has(self, at: Address) -> Bool { @words[at >> 6] & bit_of(at) != 0 }

pub inline fn AddressSet.add(edit self, at: Address) { @words[at >> 6] |= bit_of(at) }

pub inline fn AddressSet.remove(edit self, at: Address) { @words[at >> 6] &= ~bit_of(at) }

inline fn bit_of(at: Address) -> u64 { u64(1) << (at & 63) }

// The addresses, in order.
pub fn AddressSet.list(self) -> List<Address> {
  var addresses = List<Address>()
  for index, word in @words {
    var remaining = word
    while remaining != 0 {
      addresses.push(64 * index + remaining.trailing_zeros())
      remaining &= remaining - 1
    }
  }

  addresses
}
