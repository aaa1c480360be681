// Finds the jumps and calls through a register that was just loaded with a constant.
import parallel
import ./address_set { AddressSet }
import ./flow { FlowMap, is_straight, stretch_words }
import ./processor { Address, Image, Opcode, address_after, decode, rom_words }
import ./returning { find_returning }
import ./targets { TargetRange, gives }

// Where the instruction at `at` goes if the one before it has just run, and that's in the image.
pub inline fn loaded_target(image: Image, at: Address) -> Address? {
  claim every to: Address { (result == to) == is_pair(image, at, to) }

  word = image.word(at)
  if u8(word >> 24) != Opcode.jump_register.code and u8(word >> 24) != Opcode.call_register.code {
    return none
  }

  before = (at - 1).floor_mod(rom_words)
  if before >= image.size() { return none }
  (load, jump) = (try decode(image.word(before)), try decode(word))
  target = Int(load.n).floor_mod(rom_words)
  if load.opcode == :load_constant and load.a == jump.a and target < image.size() {
    target
  } else {
    none
  }
}

// This goes by the bits in PROCESSOR.md, and not by the decoder.
spec fn is_pair(image: Image, at: Int, to: Int) -> Bool {
  before = if at == 0 { 0xf_ffff } else { at - 1 }
  if not (0 <= at < image.size() and before < image.size() and 0 <= to < image.size()) {
    return false
  }

  (load, jump) = (image.word(before), image.word(at))
  n = Int(load & 0xffff)
  (load >> 24 == 0x11 and load & 0x0f_0000 == 0)
    and ((jump >> 24 == 0x52 or jump >> 24 == 0x53) and jump & 0x0f_ffff == 0)
    and (load >> 20) & 15 == (jump >> 20) & 15
    and to == if n < 0x8000 { n } else { n + 0xf_0000 }
}

// In order of address, whether or not they're reached.
pub fn find_loaded(image: Image) -> List<TargetRange> {
  // Every pair is found, with its constant, and nothing else is.
  claim every at: Address {
    every to: Address { gives(result, at, to) == is_pair(image, at, to) }
  }

  var found = List<TargetRange>()
  for at in 0..image.size() {
    invariant every earlier: Address {
      every to: Address {
        gives(found, earlier, to) == (earlier < at and is_pair(image, earlier, to))
      }
    }

    if loaded_target(image, at) is some(to) { found.push(TargetRange { at, first: to, last: to }) }
  }

  found
}

// A path that goes around an `li` may have any address in the register, so such an instruction
// loses its target. It's then taken to return, which may bring more code into reach.
pub fn drop_bypassed(edit flows: FlowMap, listed: [Address]) {
  // It adds no target, and leaves the given ones alone.
  claim flows.targets.ranges == (old flows).targets.ranges
  claim every range in flows.targets.loaded { (old flows).targets.loaded.has(range) }

  if not may_bypass(flows, listed) { return }
  loop {
    bypassed = find_bypassed(flows, listed)
    kept = flows.targets.loaded.filter(range => not bypassed.has(range.at))
    if kept.size == flows.targets.loaded.size { return }
    flows.targets = flows.targets.with_loaded(kept)
    earlier = replace(edit flows.returning, find_returning(flows.image, flows.targets))
    if flows.returning == earlier { return }
  }
}

// Whether an instruction with a loaded target is listed, or any word at all jumps or calls to one.
// That's rare, and is much quicker to rule out than to find what's reached.
fn may_bypass(flows: FlowMap, listed: [Address]) -> Bool {
  if flows.targets.loaded.is_empty() { return false }
  var loaded = AddressSet(rom_words)
  for range in flows.targets.loaded { loaded.add(range.at) }
  if listed.any(at => loaded.has(at)) { return true }

  size = flows.image.size()
  parallel
    .filled_by(size.ceil_div(stretch_words), stretch => {
      var is_found = false
      for at in stretch * stretch_words..min((stretch + 1) * stretch_words, size) {
        if is_straight(flows.image.word(at)) { continue }
        flows.flow(at).each_target(to => is_found |= loaded.has(to))
      }

      is_found
    })
    .has(true)
}

// Marks each instruction with a loaded target, and no given ones, that some path from `listed`
// comes to from anywhere but its `li`.
fn find_bypassed(flows: FlowMap, listed: [Address]) -> AddressSet {
  (image, size) = (flows.image, flows.image.size())
  var pending = copy listed, seen = AddressSet(size), bypassed = AddressSet(size)
  while pending.pop() is some(first) {
    var at = first
    while at < size and not seen.has(at) and is_straight(image.word(at)) {
      seen.add(at)
      at = address_after(at)
    }

    if at >= size or seen.has(at) { continue }
    if loaded_target(image, at) is some(to) and not flows.targets.are_given_for(at) {
      // It isn't marked as seen, since where it goes depends on the way in.
      is_call = decode(image.word(at))?.opcode == :call_register
      if at == first { bypassed.add(at) } else if is_call or to != at { pending.push(to) }

      if is_call and (at == first or flows.returns_from(to)) { pending.push(address_after(at)) }
    } else {
      seen.add(at)
      flow = flows.flow(at)
      flows.local_flow(flow).each_target(next => pending.push(next))
      flow.each_callee(target => pending.push(target))
    }
  }

  bypassed
}
