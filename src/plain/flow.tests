// Finds where control can go from each word of an image, and where its routines start.
import graph { Graph }
import /src/processor { Address, Instruction, address_after, decode, rom_words }
import /src/targets { TargetRange }

// A target may be outside the image, where the code is unknown.
pub type Flow =
  | stops
  | returns
  | goes(to: Address)
  | branches(taken: Address, next: Address)
  | calls(target: Address, next: Address)
  | jumps_to_unknown
  | jumps_among(List<Address>)
  | calls_among(List<Address>, next: Address)

pub type FlowMap { flows: List<Flow>, returning: List<Bool> }

// Adds to the given targets each constant that's loaded on the only way in to its instruction.
pub fn with_constants(image: [u32], listed: [Address], given: [TargetRange]) -> List<TargetRange> {
  var constants = Map<Int, Address>()
  for at, word in image {
    next = address_after(at)
    if word >> 24 != 0x11 or next >= image.size { continue }
    (load, jump) = (decode(word) else continue, decode(image[next]) else continue)
    to = if load.n < 0 { rom_words + Int(load.n) } else { Int(load.n) }
    if jump.opcode is :jump_register | :call_register
        and jump.a == load.a
        and to < image.size
        and not given.any(range => range.at == next) {
      constants[next] = to
    }
  }

  var followed = constants.map((at, to) => TargetRange { at, first: to, last: to })
  while not followed.is_empty() {
    arrivals = FlowMap(image, given + followed).arrivals(image, listed, constants)
    kept = followed.filter(range => not arrivals.has((range.at, false)))
    if kept == followed { break }
    followed = kept
  }

  given + followed
}

// Each address that's reached, with whether its register is then known to hold its constant.
fn FlowMap.arrivals(
  self,
  image: [u32],
  listed: [Address],
  constants: Map<Int, Address>,
) -> Set<(Int, Bool)> {
  var seen = Set<(Int, Bool)>(), pending = listed.map(at => (at, false))
  while pending.pop() is some((at, is_loaded)) {
    if at >= image.size or not seen.add((at, is_loaded)) { continue }
    constant = constants.get(at) else {
      @each_successor(at, to => pending.push((to, image[at] >> 24 == 0x11 and constants.has(to))))
      for callee in @callees_of(at) { pending.push((callee, false)) }
      continue
    }

    is_call = image[at] >> 24 == 0x53
    if is_loaded { pending.push((constant, constant == at and not is_call)) }
    if is_call and (not is_loaded or @returns_from(constant)) {
      pending.push((address_after(at), false))
    }
  }

  seen
}

pub fn FlowMap.new(image: [u32], ranges: [TargetRange]) -> FlowMap {
  var targets = Map<Int, List<Address>>()
  for range in ranges {
    edit known = targets.get_or_insert(range.at, [])

    // All that's outside the image is the same unknown code.
    for to in range.first..=range.last { known.push(min(to, image.size)) }
    known.sort()
    known.dedup()
  }

  flows = List.filled_by(image.size, at => {
    instruction = decode(image[at]) else return Flow.stops
    given = targets.get(at) else return flow_of(instruction, at)
    if instruction.opcode == :jump_register {
      Flow.jumps_among(given)
    } else {
      Flow.calls_among(given, address_after(at))
    }
  })

  FlowMap { returning: find_returning(flows), flows }
}

fn flow_of(instruction: Instruction, at: Address) -> Flow {
  next = address_after(at)
  taken = address_after(at, instruction.n)
  match instruction.opcode {
    :halt => :stops
    :ret => :returns
    :jump => :goes(instruction.address)
    :call => :calls(instruction.address, next)
    :jump_register => :jumps_to_unknown
    :if_equal if instruction.a == instruction.b => :goes(taken)
    :if_equal | :if_not_equal | :if_less if instruction.a != instruction.b => :branches(taken, next)
    else => :goes(next)
  }
}

// Marks each address from which some path reaches a return. Unknown code is taken to return.
fn find_returning(flows: [Flow]) -> List<Bool> {
  predecessors = Graph
    .of(flows, (edit edges, flow) => flow.each_target(to => if to < flows.size { edges.add(to) }))
    .reversed()

  var returning = List.filled(flows.size, false), pending = List.filled_by(flows.size, at => at)
  while pending.pop() is some(at) {
    if returning[at] or not flows[at].leads_to_return(returning) { continue }
    returning[at] = true
    for earlier in predecessors.successors(at) { pending.push(earlier) }
  }

  returning
}

fn Flow.leads_to_return(self, returning: [Bool]) -> Bool {
  match self {
    :stops => false
    :returns | :jumps_to_unknown => true
    :goes(to) => can_return(returning, to)
    :branches(taken, next) => can_return(returning, taken) or can_return(returning, next)
    :calls(target, next) => can_return(returning, target) and can_return(returning, next)
    :jumps_among(targets) => targets.any(to => can_return(returning, to))
    :calls_among(targets, next) =>
      targets.any(to => Flow.calls(to, next).leads_to_return(returning))
  }
}

fn can_return(returning: [Bool], from: Address) -> Bool {
  from >= returning.size or returning[from]
}

fn Flow.each_target(self, visit: fn(Address)) {
  match self {
    :stops | :returns | :jumps_to_unknown => {}
    :goes(to) => visit(to)
    :branches(first, second) | :calls(first, second) => {
      visit(first)
      visit(second)
    }
    :jumps_among(targets) => for to in targets { visit(to) }
    :calls_among(targets, next) => for to in targets + [next] { visit(to) }
  }
}

pub fn FlowMap.returns_from(self, at: Address) -> Bool { can_return(@returning, at) }

// Those that were given or loaded for the instruction, in order.
pub fn FlowMap.targets_of(self, at: Address) -> [Address] {
  if @flows[at] is :jumps_among(targets) | :calls_among(targets, _) { targets } else { [] }
}

pub fn FlowMap.callees_of(self, at: Address) -> List<Address> {
  match @flows[at] {
    :calls(target, _) => [target]
    :calls_among(targets, _) => targets
    else => []
  }
}

pub fn FlowMap.is_choice(self, at: Address) -> Bool { @targets_of(at).size > 1 }

pub fn FlowMap.is_branch(self, at: Address) -> Bool {
  @flows[at] is :branches(_, _) or @is_choice(at)
}

// Visits the addresses that can run after the one at `at`, without going into a call. What follows
// a call that never returns is often data, so that's left out.
pub fn FlowMap.each_successor(self, at: Address, visit: fn(Address)) {
  if @flows[at] is :calls(_, next) | :calls_among(_, next) {
    if @callees_of(at).any(target => can_return(@returning, target)) { visit(next) }
  } else {
    @flows[at].each_target(visit)
  }
}

// Returns the listed addresses, and all others in the image that they lead to a call of, in order.
pub fn FlowMap.routine_starts(self, listed: [Address]) -> List<Address> {
  var starts = copy listed, pending = copy listed, is_seen = List.filled(@flows.size, false)
  while pending.pop() is some(at) {
    if at >= @flows.size or is_seen[at] { continue }
    is_seen[at] = true
    @each_successor(at, next => pending.push(next))
    for target in @callees_of(at).filter(to => to < @flows.size) {
      starts.push(target)
      pending.push(target)
    }
  }

  starts.sort()
  starts.dedup()
  starts
}
