// Works on the Values in an array eight at a time, as vectors. `among` has a bit for each one, and
// those whose bits are clear are left out.
import ./places { Mask, has_bit, place_bits, sp_bit }
import ./value { Value, computed_bit, doubt_bit }

type Row = [u64; 8]

pub const all_lanes = u64.max_value()

inline fn load<n>(values: [Value; n], row: Int) -> Row {
  claim every k in 0..8 { result[k] == values[8 * row + k].origins() }

  var loaded = [u64(0); 8]
  for k in 0..8 { loaded[k] = values[8 * row + k].origins() }
  loaded
}

inline fn store<n>(edit values: [Value; n], row: Int, origins: Row) {
  claim every lane in 0..n {
    values[lane] == if lane / 8 == row { Value(origins[lane % 8]) } else { (old values)[lane] }
  }

  for k in 0..8 { values[8 * row + k] = Value(origins[k]) }
}

inline fn only(origins: Row, row: Int, among: u64) -> Row {
  claim every k in 0..8 {
    result[k] == if has_bit(among, 8 * row + k) { origins[k] } else { 0 }
  }

  var kept = [u64(0); 8]
  for k in 0..8 {
    kept[k] = if among & (u64(1) << (8 * row + k)) != 0 { origins[k] } else { 0 }
  }

  kept
}

inline fn union(origins: Row) -> u64 {
  claim every k in 0..8 { origins[k] & ~result == 0 }

  var all: u64 = 0
  for k in 0..8 { all |= origins[k] }
  all
}

// A bit for each value whose origins pass a test, which is also given the value's own bit.
pub inline fn find<n>(values: [Value; n], test: fn(u64, u64) -> Bool) -> u64 {
  claim every lane in 0..64 {
    has_bit(result, lane) == (lane < n / 8 * 8 and test(values[lane].origins(), u64(1) << lane))
  }

  var found: u64 = 0
  for row in 0..n / 8 {
    invariant every lane in 0..64 {
      has_bit(found, lane) == (lane < 8 * row and test(values[lane].origins(), u64(1) << lane))
    }

    origins = load(values, row)
    var bits: u64 = 0
    for k in 0..8 {
      bits |= if test(origins[k], u64(1) << (8 * row + k)) { u64(1) << k } else { 0 }
    }

    prove every k in 0..64 {
      has_bit(bits, k) == (k < 8 and test(origins[k], u64(1) << (8 * row + k)))
    }

    found |= bits << (8 * row)
  }

  found
}

pub inline fn sources<n>(values: [Value; n], among: u64) -> Mask {
  var all = [u64(0); 8]
  for row in 0..n / 8 {
    origins = only(load(values, row), row, among)
    for k in 0..8 {
      all[k] |= if origins[k] & sp_bit == 0 { origins[k] } else { 0 }
    }
  }

  union(all) & place_bits
}

// Puts the first `rows` of eight in doubt.
pub inline fn doubt<n>(edit values: [Value; n], rows: Int) {
  claim every lane in 0..n / 8 * 8 {
    values[lane] == if lane < 8 * rows { (old values)[lane].doubted() } else { (old values)[lane] }
  }

  for row in 0..n / 8 {
    invariant row <= max(rows, 0)

    if row >= rows { break }
    var origins = load(values, row)
    for k in 0..8 { origins[k] |= doubt_bit }
    store(edit values, row, origins)
  }
}

// Whether any value clashes with the one in the same place.
pub inline fn have_clash<n>(first: [Value; n], second: [Value; n], among: u64) -> Bool {
  claim result or every lane in 0..n / 8 * 8 {
    not (has_bit(among, lane) and first[lane].clashes_with(second[lane]))
  }

  var all = [u64(0); 8]
  for row in 0..n / 8 {
    invariant every lane in 0..8 * row {
      if has_bit(among, lane) and first[lane].clashes_with(second[lane]) {
        all[lane % 8] & ~doubt_bit != 0
      }
    }

    (mine, theirs) = (load(first, row), load(second, row))
    var differences = [u64(0); 8]
    for k in 0..8 {
      differences[k] = if (mine[k] | theirs[k]) & sp_bit != 0 { mine[k] ^ theirs[k] } else { 0 }
    }

    kept = only(differences, row, among)
    for k in 0..8 { all[k] |= kept[k] }
  }

  union(all) & ~doubt_bit != 0
}

// Joins values that don't clash, and returns whether any grew.
pub inline fn absorb<n>(edit values: [Value; n], others: [Value; n], among: u64) -> Bool {
  claim every lane in 0..n / 8 * 8 {
    values[lane]
      == if has_bit(among, lane) { (old values)[lane] | others[lane] } else { (old values)[lane] }
  }

  claim result or values == old values

  var added = [u64(0); 8]
  for row in 0..n / 8 {
    invariant every lane in 0..n { added[lane % 8] != 0 or values[lane] == (old values)[lane] }

    var mine = load(values, row)
    theirs = only(load(others, row), row, among)
    for k in 0..8 {
      added[k] |= theirs[k] & ~mine[k]
      mine[k] |= theirs[k]
    }

    store(edit values, row, mine)
  }

  union(added) != 0
}

// Gives the registers what a callee leaves in them, from the sets in its Outline. The answer is
// right for each one that's left with no other place's value, and isn't a stack address before or
// after.
pub inline fn pass_through(edit registers: [Value; 16], kept: u64, computed: u64, doubtful: u64) {
  claim every lane in 0..16 {
    registers[lane] == passed_through((old registers)[lane], lane, kept, computed, doubtful)
  }

  for row in 0..2 {
    var mine = only(load(registers, row), row, kept)
    (made, doubts) = (only([computed_bit; 8], row, computed), only([doubt_bit; 8], row, doubtful))
    for k in 0..8 { mine[k] |= made[k] | doubts[k] }
    store(edit registers, row, mine)
  }
}

pub spec fn passed_through(
  value: Value,
  lane: Int,
  kept: u64,
  computed: u64,
  doubtful: u64,
) -> Value {
  Value(
    (if has_bit(kept, lane) { value.origins() } else { 0 })
      | (if has_bit(computed, lane) { computed_bit } else { 0 })
      | (if has_bit(doubtful, lane) { doubt_bit } else { 0 })
  )
}
