// Finds where control can go from each word of an image, and where its routines start.
import parallel
import ./address_set { AddressSet }
import ./processor { Address, Image, Instruction, Opcode, address_after, decode }
import ./targets { TargetRange, Targets, any_address, each_address }

// The words that one core takes at a time.
pub const stretch_words = 1 << 15

// A target may be outside the image, where the code is unknown.
pub type Flow =
  | stops
  | returns
  | goes(to: Address)
  | branches(taken: Address, next: Address)
  | calls(target: Address, next: Address)
  | jumps_to_unknown

  // These have two targets or more.
  | jumps_among(targets: [TargetRange])
  | calls_among(targets: [TargetRange], next: Address)

pub inline fn flow_at(image: Image, targets: Targets, at: Address) -> Flow {
  instruction = decode(image.word(at)) else return :stops
  flow_of(instruction, targets, at)
}

pub inline fn flow_of(instruction: Instruction, targets: Targets, at: Address) -> Flow {
  next = address_after(at)
  taken = address_after(at, instruction.n)
  match instruction.opcode {
    :halt => :stops
    :ret => :returns
    :jump => :goes(instruction.address)
    :call => :calls(instruction.address, next)
    :jump_register => flow_of_jump(targets.of(at))
    :call_register => flow_of_call(targets.of(at), next)
    :if_equal if instruction.a == instruction.b => :goes(taken)
    :if_equal | :if_not_equal | :if_less if instruction.a != instruction.b => :branches(taken, next)
    else => :goes(next)
  }
}

fn flow_of_jump(targets: [TargetRange]) -> Flow {
  match targets {
    [] => :jumps_to_unknown
    [only] if only.first == only.last => :goes(only.first)
    else => :jumps_among(targets)
  }
}

fn flow_of_call(targets: [TargetRange], next: Address) -> Flow {
  match targets {
    [] => :goes(next)
    [only] if only.first == only.last => :calls(only.first, next)
    else => :calls_among(targets, next)
  }
}

// Whether the word is an instruction that always goes on to the next, as most are.
pub inline fn is_straight(word: u32) -> Bool {
  (word | 1 << 24) & forbidden_bits[Int(word >> 24)] == 0
}

// By a word's top byte: the bits that can't be set in a straight instruction. All are forbidden if
// no such instruction has that byte.
const forbidden_bits: [u32; 256] = find_forbidden_bits()

fn find_forbidden_bits() -> [u32; 256] {
  var bits = [u32.max_value(); 256]
  for opcode in Opcode.all {
    if opcode is :halt | :ret | :jump | :call | :jump_register | :call_register { continue }
    if opcode.format == :a_b_distance { continue }
    bits[opcode.code] = 0xff_ffff & ~opcode.format.operand_bits
  }

  bits
}

// An image, its instructions' targets, and what `find_returning` makes of them.
pub data FlowMap { image: Image, targets: Targets, returning: AddressSet }

pub inline fn FlowMap.flow(self, at: Address) -> Flow { flow_at(@image, @targets, at) }

pub inline fn can_return(image: Image, returning: AddressSet, from: Address) -> Bool {
  from >= image.size() or returning.has(from)
}

pub inline fn Flow.leads_to_return(self, can_return: fn(Address) -> Bool) -> Bool {
  match self {
    :stops => false
    :returns | :jumps_to_unknown => true
    :goes(to) => can_return(to)
    :branches(taken, next) => can_return(next) or can_return(taken)
    :calls(target, next) => can_return(next) and can_return(target)
    :jumps_among(targets) => any_address(targets, can_return)
    :calls_among(targets, next) => can_return(next) and any_address(targets, can_return)
  }
}

pub inline fn Flow.each_target(self, visit: fn(Address)) {
  match self {
    :stops | :returns | :jumps_to_unknown => {}
    :goes(to) => visit(to)
    :branches(first, second) | :calls(first, second) => {
      visit(first)
      visit(second)
    }
    :jumps_among(targets) => each_address(targets, visit)
    :calls_among(targets, next) => {
      each_address(targets, visit)
      visit(next)
    }
  }
}

pub inline fn Flow.each_callee(self, visit: fn(Address)) {
  match self {
    :calls(target, _) => visit(target)
    :calls_among(targets, _) => each_address(targets, visit)
    else => {}
  }
}

pub inline fn FlowMap.returns_from(self, at: Address) -> Bool { can_return(@image, @returning, at) }

// Where control goes, without going into a call. What follows a call that never returns
// is often data, so that's left out.
pub inline fn FlowMap.local_flow(self, flow: Flow) -> Flow {
  match flow {
    :calls(target, next) if @returns_from(target) => :goes(next)
    :calls_among(targets, next) if any_address(targets, to => @returns_from(to)) => :goes(next)
    :calls(_, _) | :calls_among(_, _) => :stops
    else => flow
  }
}

// Returns the listed addresses, and all others in the image that they lead to a call of.
pub fn FlowMap.routine_starts(self, listed: [Address]) -> AddressSet {
  size = @image.size()
  var starts = AddressSet(size)
  for at in listed { starts.add(at) }
  if not has_call_outside(@image, starts) and not @has_callr_outside(starts) { return starts }

  var pending = copy listed, seen = AddressSet(size)
  while pending.pop() is some(first) {
    var at = first
    while at < size and not seen.has(at) {
      seen.add(at)
      if not is_straight(@image.word(at)) {
        flow = @flow(at)
        @local_flow(flow).each_target(next => pending.push(next))
        flow.each_callee(target => {
          if target < size { starts.add(target) }
          pending.push(target)
        })

        break
      }

      at = address_after(at)
    }
  }

  starts
}

// Whether any `callr` has a target in the image that isn't among `starts`.
fn FlowMap.has_callr_outside(self, starts: AddressSet) -> Bool {
  (@targets.ranges + @targets.loaded).any(range => {
    decode(@image.word(range.at))?.opcode == :call_register
      and any_address([range], to => to < @image.size() and not starts.has(to))
  })
}

// Whether any word at all is a call into the image, of an address that isn't among `starts`.
fn has_call_outside(image: Image, starts: AddressSet) -> Bool {
  size = image.size()
  parallel
    .filled_by(size.ceil_div(stretch_words), stretch => {
      var is_found = false
      for at in stretch * stretch_words..min((stretch + 1) * stretch_words, size) {
        // Only a call's word gives a target that's in the ROM.
        target = Int(image.word(at) ^ (u32(Opcode.call.code) << 24))
        is_inside = target < size
        is_found |= is_inside & (not starts.has(if is_inside { target } else { 0 }))
      }

      is_found
    })
    .has(true)
}
