// Remembers what recent walks came to. A walk depends on nothing but its code and the effects that
// it's given, so routines with the same code often repeat each other's.

// Routines that make more calls than this are seldom alike.
pub const max_calls = 6

// The numbers of a body, of its routine's effect, and of its callees' effects.
pub data Key { numbers: [u32; 2 + max_calls] }

pub inline fn Key.of(body: u32, own: u32, call_count: Int, callee: fn(Int) -> u32) -> Key {
  require call_count <= max_calls

  // Nothing that a walk depends on is left out.
  claim result.numbers[0] == body and result.numbers[1] == own
  claim every call in 0..call_count { result.numbers[2 + call] == callee(call) }

  var numbers = [u32(0); 2 + max_calls]
  (numbers[0], numbers[1]) = (body, own)
  for call in 0..call_count { numbers[2 + call] = callee(call) }
  Key { numbers }
}

// Each key has one place, and takes it from whichever was there.
pub type Memo<T> { entries: List<(Key, T)?> }

// What has been put in, and is still there.
pub spec fn Memo.contents<T: Plain>(self) -> [(Key, T)?] { @entries }

pub fn Memo.new<T: Plain>(size: Int) -> Memo<T> {
  claim every entry in result.contents() { entry is none }

  Memo { entries: List.filled(size, none) }
}

pub inline fn Memo.get<T: Plain>(self, key: Key) -> T? {
  // Keys that have the same place are never mixed up.
  claim if result is some(value) { @contents().has((key, value)) }

  (found, value) = try @entries[@place_of(key)]
  if found == key { value } else { none }
}

pub inline fn Memo.put<T: Plain>(edit self, key: Key, value: T) {
  claim every entry in @contents() { entry == (key, value) or (old self).contents().has(entry) }

  @entries[@place_of(key)] = (key, value)
}

inline fn Memo.place_of<T>(self, key: Key) -> Int {
  var hash: u32 = 0
  for index, number in key.numbers { hash +%= number *% multipliers[index] }
  Int((u64(hash) * u64(@entries.size)) >> 32)
}

const multipliers: [u32; 2 + max_calls] = [
  0x9e37_79b1, 0x85eb_ca77, 0xc2b2_ae3d, 0x27d4_eb2f, 0x1656_67b1, 0x7feb_352d, 0x846c_a68b,
  0xac4c_1b51,
]
