// Finds the routines whose helpers save or restore registers through a pointer to their frame.
//
// By itself, such a helper only seems to store or load through a pointer, so the register seems to
// be an argument. Each routine that may be like that is walked with its helpers' code spliced in.
// If that shows a save, the routine keeps the spliced code, and everything is settled again.
import parallel
import ./arguments { Arguments }
import ./code { address_at }
import ./effect { CalleeEffects, EffectTable }
import ./effects { Effects }
import ./places { Mask, register_bits, sp_bit }
import ./processor { sp }
import ./routines { Routines }
import ./saves { Saves }
import ./schedule { Callers, Schedule }
import ./splicing { Origin, Spliced, can_splice, splice }
import ./summary { Summaries }
import ./trace { SharedFrame }
import ./walker { Walker }

// The routines that one core tries at a time.
const chunk_size = 8

// A helper's load or store at this address is a step in saving or restoring these registers.
pub data HelperSave { at: u32, is_store: Bool, registers: Mask }

HelperSave is Ordered

pub data Helped { id: Int, spliced: Spliced, saves: List<HelperSave> }

// By id: the places whose values each routine works on, itself or through its callees. Just storing
// one through a pointer doesn't count, and nor does having it where a pointer may read it.
pub fn find_worked_on(schedule: Schedule, callers: Callers, summaries: Summaries) -> List<Mask> {
  order = schedule.ranking.order
  var by_rank = order.map(id => summaries.of(id).worked_on)
  schedule.ranking.settle((rank, edit work) => {
    before = by_rank[rank]
    for handoff in summaries.handoffs_of(order[rank]) {
      theirs = by_rank[schedule.callees_of(rank)[handoff.call]]
      if handoff.is_taken_from(theirs) { by_rank[rank] |= handoff.sources }
    }

    if by_rank[rank] != before { callers.each_call_of(rank, (caller, _) => work.add(caller)) }
  })

  schedule.ranking.rank.map(rank => by_rank[rank])
}

// What has been settled with no code spliced.
pub data Findings {
  routines: read Routines,
  effects: read Effects,
  summaries: read Summaries,
  arguments: read Arguments,
  worked_on: [Mask],
}

// The registers that a routine only stores, or has where a pointer may read them.
fn Findings.perhaps_saved(self, id: Int) -> Mask {
  @effects.table.outlines[@effects.number_of(id)].leaked & register_bits & ~@worked_on[id]
}

// Those of them that are arguments, or that seem destroyed though a callee may restore them.
fn Findings.suspects(self, id: Int) -> Mask {
  (saved, needed) = (@perhaps_saved(id), @arguments.needs.get(id).mask)
  unrestored = saved & ~needed & ~@summaries.of(id).restored
  (saved & needed) | if unrestored == 0 { 0 } else { unrestored & @loaded_by_callees(id) }
}

// The registers that a routine's callees load through pointers, if it returns with sp known. A
// callee that sets sp from a register may pop any of them.
fn Findings.loaded_by_callees(self, id: Int) -> Mask {
  exit = @summaries.of(id).exit else return 0
  var loaded: Mask = 0
  for callee in @routines.calls.successors(id) {
    for op in @routines.code(callee).ops {
      if op.kind == :move_stack and op.b() != sp { return register_bits }
      if op.kind == :load and op.b() != sp { loaded |= u64(1) << Int(op.a()) }
    }
  }

  if exit.stack_change == :unknown { 0 } else { loaded }
}

// They're in order of id.
pub fn Findings.find_helped(self) -> List<Helped> {
  var ids = List<Int>()
  for id in 0..@routines.addresses.size {
    if @summaries.of(id).shares_frame and @suspects(id) != 0 { ids.push(id) }
  }

  parts = parallel.filled_by(ids.size.ceil_div(chunk_size), chunk => {
    var trial = Trial { findings: self }
    ids.chunk_up_to(chunk, chunk_size).filter_map(id => trial.try_routine(id))
  })

  parts.flat_map(part => part)
}

type Trial {
  findings: read Findings,
  walker: Walker<1> = Walker(),
  callees: CalleeEffects = CalleeEffects(),
  unplaced: Map<u32, List<Bool>> = Map(),  // by helper and operation
}

fn Trial.try_routine(edit self, id: Int) -> Helped? {
  var helpers = Set<u32>(), spliced = @walk(id, helpers)
  if not @add_helpers(spliced, edit helpers) { return none }
  spliced = @walk(id, helpers)

  // Many routines have suspects that aren't arguments, so for those it's not worth going further
  // unless their own callees show something.
  suspects = @findings.suspects(id)
  has_argument = suspects & @findings.arguments.needs.get(id).mask != 0
  if not has_argument and @find_saves(id, spliced).0.is_empty() { return none }
  while not spliced.is_full() and @add_helpers(spliced, edit helpers) {
    spliced = @walk(id, helpers)
  }

  (saves, unused) = @find_saves(id, spliced)
  if saves.all(save => save.registers & suspects == 0) { return none }

  // Any helper that makes no difference goes back to being called.
  for helper in helpers.keys().sorted() {
    helpers.swap_remove(helper)
    (other_saves, other_unused) = @find_saves(id, @walk(id, helpers))
    if other_saves != saves or other_unused != unused { helpers.add(helper) }
  }

  Helped { id, spliced: splice(@findings.routines, id, helpers), saves }
}

// A callee's helpers may restore the frame pointer, so it's taken to give back what it may save.
fn Trial.walk(edit self, id: Int, helpers: Set<u32>) -> Spliced {
  (spliced, effects) = (splice(@findings.routines, id, helpers), @findings.effects)
  var assumed = EffectTable()
  @callees.clear()
  for callee in spliced.callees {
    number = effects.number_of(callee)
    registers = @findings.perhaps_saved(callee) & u64(effects.table.outlines[number].computed)
    if registers == 0 {
      @callees.add(effects.table, number)
    } else {
      number_assumed = assumed.add(effects.table.all[number].keeping(registers))
      @callees.add(assumed, number_assumed)
    }
  }

  @walker.walk(spliced.code(), @callees)
  spliced
}

// Adds the callees that may have a pointer to the frame in the latest walk, and work on it. Returns
// whether any is new.
fn Trial.add_helpers(self, spliced: Spliced, edit helpers: Set<u32>) -> Bool {
  before = helpers.size
  for SharedFrame { call, pointers } in @walker.trace.shared_frames {
    callee = spliced.callees[call]
    if pointers & (@findings.worked_on[callee] | sp_bit) != 0
        and can_splice(@findings.routines.code(callee)) {
      helpers.add(callee)
    }
  }

  helpers.size > before
}

// Returns the helpers' part in saving the registers that the latest walk found no use of, and
// those.
fn Trial.find_saves(edit self, id: Int, spliced: Spliced) -> (List<HelperSave>, Mask) {
  (trace, routine) = (@walker.trace, spliced.code())
  var unused = @findings.perhaps_saved(id) & ~trace.used.places
  for handoff in trace.handoffs {
    if handoff.is_taken_from(@findings.worked_on[spliced.callees[handoff.call]]) {
      unused &= ~handoff.sources
    }
  }

  // While sp is unknown no restore can be seen, so any load into the register may be one.
  var reloaded: Mask = 0
  for op in routine.ops {
    if op.kind is :load | :pop { reloaded |= u64(1) << Int(op.a()) }
  }

  var found = Set<HelperSave>()
  saves = Saves(routine, trace, @callees, unused & @walker.effect.restored)
  for index, op in routine.ops {
    origin = spliced.origins[index] else continue
    site = trace.sites[index]
    registers = saves.carried[index] | (u64(site.stored_blindly) & unused & reloaded)
    if registers == 0 or op.kind == :move { continue }
    if is_unplaced(edit @unplaced, @findings, origin) {
      at = address_at(site.at, @findings.routines.addresses[id])
      found.add(HelperSave { at, is_store: op.kind is :store | :push, registers })
    }
  }

  (found.keys().sorted(), unused)
}

// Whether the helper by itself can't tell which word a load or a store reaches.
fn is_unplaced(edit known: Map<u32, List<Bool>>, findings: Findings, origin: Origin) -> Bool {
  known.get_or_insert_by(origin.helper, () => {
    var walker = Walker<1>(), callees = CalleeEffects()
    for callee in findings.routines.calls.successors(origin.helper) {
      callees.add(findings.effects.table, findings.effects.number_of(callee))
    }

    walker.walk(findings.routines.code(origin.helper), callees)
    walker.trace.sites.map(site => site.slot is none)
  })[origin.op]
}
