// Finds the addresses from which some path reaches a return. Unknown code is taken to return.
import ./address_set { AddressSet }
import ./flow { can_return, flow_at, is_straight, stretch_words }
import ./processor { Address, Image, address_after, rom_words }
import ./targets { Targets }

// `stretch` is a multiple of 64.
pub fn find_returning(image: Image, targets: Targets, stretch: Int = stretch_words) -> AddressSet {
  var words = List.filled(image.size().ceil_div(64), u64(0))
  words.parallel_chunks(
    stretch / 64,
    (first, edit part) => mark_stretch(image, targets, 64 * first, edit part),
  )

  var search = Search { image, targets, returning: AddressSet.of_words(words) }
  search.resolve(search.sweep())
  take search.returning
}

type Search { image: read Image, targets: read Targets, returning: AddressSet }

// Marks the addresses that reach a return by going only forward, and staying in their stretch.
simd fn mark_stretch(image: Image, targets: Targets, first: Int, edit marks: [u64]) {
  var is_returning = false
  for index in reverse 0..marks.size {
    start = first + 64 * index
    var word: u64 = 0
    for bit in reverse 0..min(64, image.size() - start) {
      if not is_straight(image.word(start + bit)) {
        marks[index] = word
        is_returning = flow_at(image, targets, start + bit).leads_to_return(to => {
          marks.get((to - first) >> 6) is some(found) and (found >> (to & 63)) & 1 != 0
        })
      }

      word |= u64(is_returning) << bit
    }

    marks[index] = word
  }
}

// An address that may be found to return once its target is.
type Wait { target: u32, at: u32 }

// Goes backward over all that's unmarked, and returns the jumps, branches and calls that still are.
simd fn Search.sweep(edit self) -> List<Wait> {
  var waits = List<Wait>(), end = @image.size()
  while @returning.last_missing_before(end) is some(at) {
    end = at
    if @try_to_mark(at) or (at + 1 < rom_words and is_straight(@image.word(at))) { continue }
    flow_at(@image, @targets, at).each_target(to => {
      if to != at + 1 and not can_return(@image, @returning, to) {
        waits.push(Wait { target: u32(to), at: u32(at) })
      }
    })
  }

  waits
}

// Marks the rest, by going back from each new mark to whatever waits for it.
fn Search.resolve(edit self, take waits: List<Wait>) {
  var awaited = AddressSet(@image.size()), pending = waits.map(wait => wait.at)
  pending.dedup()  // or an instruction would try all its targets once for each of them
  waits.sort_by_int(wait => Int(wait.target))
  for wait in waits { awaited.add(wait.target) }
  while pending.pop() is some(last) {
    for at in reverse 0..=Int(last) {
      if @returning.has(at) or not @try_to_mark(at) { break }
      if not awaited.has(at) { continue }
      for wait in waits[waits.partition_point(wait => wait.target < at)..] {
        if wait.target != at { break }
        pending.push(wait.at)
      }
    }
  }
}

inline fn Search.try_to_mark(edit self, at: Address) -> Bool {
  is_returning = if is_straight(@image.word(at)) {
    can_return(@image, @returning, address_after(at))
  } else {
    flow_at(@image, @targets, at).leads_to_return(to => can_return(@image, @returning, to))
  }

  if is_returning { @returning.add(at) }
  is_returning
}
