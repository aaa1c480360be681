// Walks each routine once more, with the final effects, and keeps what the later passes and the
// report need of its trace.
import parallel
import ./code { Code }
import ./effect { CalleeEffects, Effect }
import ./effects { Effects }
import ./fate { Exit, Fate, StackChange }
import ./memo { Key, Memo }
import ./notes { Note, Walked, add_notes, are_true_to, walked }
import ./places { Mask, Place, register_bits }
import ./plan { Planner, Step }
import ./processor { sp }
import ./routines { Routines, batch_size }
import ./rows { Rows }
import ./saves { PassedByCallees, PassedOn, StackReads, find_passed_on }
import ./trace { Handoff, Trace }
import ./walker { Walker }

// A range of one of a batch's lists.
type Span { first: u32 = 0, end: u32 = 0 }

pub type Summary {
  // What it needs by itself. `possible` has what only a pointer may read, and may be a caller's
  // save.
  pub readonly certain: Mask,
  pub readonly possible: Mask,

  // What it may need by itself, though it looks like a save.
  pub readonly may_take: Mask,

  // The places whose values, if a pointer may read them, can't be on the stack as a caller's saves.
  pub readonly not_callers_saves: Mask,

  // The registers whose values it leaves in another register or a caller's slot, and not pushed.
  pub readonly put_away: Mask,

  // The places that it hands to callees and may not need by itself.
  pub readonly handed_off: Mask,

  // The places whose values are put back on some path, and those whose copies can't be saves.
  pub readonly restored: Mask,
  pub readonly not_saves: Mask,

  // The places whose fates are shown even if they aren't needed.
  pub readonly shown: Mask,

  // The places that some returning path leaves with their own values.
  pub readonly kept: Mask,

  // These are as in its trace.
  pub readonly worked_on: Mask,
  pub readonly shares_frame: Bool,

  passes_on_at_exit: Bool,
  pub readonly has_may_take_notes: Bool = false,
  pub readonly exit: Exit?,  // none if it never returns
  notes: Span = Span {},
  handoffs: Span = Span {},
  steps: Span = Span {},

  // What the routine's last walk found, which the rest is proved to be true to.
  pub readonly walked: ProofOnly<Walked>,
}
  // A place that's restored needs more than a copy to be an argument.
  claim @not_saves & @walked.restored == 0
  claim (@certain | @possible) & @walked.only_saved() == 0

// It's for a batch of routines, which may share summaries.
type Batch {
  indexes: List<u32> = [],  // of each routine's summary
  summaries: List<Summary> = [],
  notes: List<Note> = [],
  handoffs: List<Handoff> = [],
  steps: List<Step> = [],
}
  claim every summary in @summaries {
    are_true_to(@notes, summary.notes.first, summary.notes.end, summary.walked)
  }

pub type Summaries { batches: List<Batch> }

pub inline fn Summaries.of(self, id: Int) -> read Summary {
  batch = @batches[id / batch_size]
  batch.summaries[batch.indexes[id % batch_size]]
}

pub fn Summaries.any_shares_frame(self) -> Bool {
  @batches.any(batch => batch.summaries.any(summary => summary.shares_frame))
}

pub inline fn Summaries.prefetch(self, id: Int) {
  batch = @batches[id / batch_size]
  for index in 0..2 {
    batch.summaries.prefetch(batch.indexes[id % batch_size] + index)
  }
}

pub inline fn Summaries.notes_of(self, id: Int) -> [Note] {
  claim every note in result { note.is_true_to(@of(id).walked) }

  span = @of(id).notes
  @batches[id / batch_size].notes[span.first..span.end]
}

pub inline fn Summaries.prefetch_notes(self, id: Int) {
  notes = @notes_of(id)
  for index in 0..8 { notes.prefetch(min(2 * index, notes.size)) }
}

pub inline fn Summaries.handoffs_of(self, id: Int) -> [Handoff] {
  span = @of(id).handoffs
  @batches[id / batch_size].handoffs[span.first..span.end]
}

// It's empty for a routine that makes no calls.
pub inline fn Summaries.plan_of(self, id: Int) -> [Step] {
  span = @of(id).steps
  @batches[id / batch_size].steps[span.first..span.end]
}

pub fn summarize(routines: Routines, effects: Effects) -> Summaries {
  count = routines.addresses.size
  batches = parallel.filled_by(count.ceil_div(batch_size), number => {
    var writer = Writer {}
    for id in number * batch_size..min((number + 1) * batch_size, count) {
      writer.add_routine(routines, id, effects)
    }

    take writer.batch
  })

  var summaries = Summaries { batches }
  summaries.follow_passed_on(routines, effects)
  summaries
}

// At first, any copy that a callee leaves of what it restores is taken to be left over from the
// save. Where one turns out not to be, the callers are summarized again.
fn Summaries.follow_passed_on(edit self, routines: Routines, effects: Effects) {
  var grown = List<Int>()
  for id in 0..routines.addresses.size {
    if @of(id).passes_on_at_exit { grown.push(id) }
  }

  if grown.is_empty() { return }

  callers = routines.calls.reversed()
  var summarizer = Summarizer {}
  while not grown.is_empty() {
    var due = Set<u32>()
    for id in replace(edit grown, []) { due.extend(callers.successors(id)) }
    for id in due {
      summarizer.passed_by_callees.clear()
      for call, callee in routines.calls.successors(id) {
        for (to, places) in @passed_on_by(callee) {
          summarizer.passed_by_callees[(u32(call), to)] = places
        }
      }

      before = @passed_on_by(id)
      summarizer.redo(edit @batches[id / batch_size], routines, id, effects)
      if @passed_on_by(id) != before { grown.push(id) }
    }
  }
}

fn Summaries.passed_on_by(self, id: Int) -> List<(Int, Mask)> {
  @notes_of(id).filter_map(note => {
    if note is :passed_on(places, to, _) { (Int(to), places) } else { none }
  })
}

// Fills a batch, in which alike routines share a summary.
type Writer {
  batch: Batch = Batch {},
  summarizer: Summarizer = Summarizer {},
  memo: Memo<u32> = Memo(64),
  sources: ProofOnly<List<Source>> = proof_only([]),  // of each summary
}

// All that a summary depends on: a body, and the numbers of its own and its callees' effects.
spec data Source { body: u32, own: u32, callees: List<u32> }

spec fn source_of(routines: Routines, id: Int, effects: Effects) -> Source {
  Source {
    body: routines.body_numbers.get(id) else 0,
    own: effects.numbers.get(id) else 0,
    callees: routines.calls.successors(id).map(callee => effects.numbers.get(callee) else 0),
  }
}

// Routines with the same body make as many calls as each other.
spec fn Source.agrees_with(self, other: Source) -> Bool {
  @body == other.body
    and @own == other.own
    and every call in 0..min(@callees.size, other.callees.size) {
      @callees[call] == other.callees[call]
    }
}

spec fn Source.has_key(self, key: Key) -> Bool {
  key.numbers[0] == @body
    and key.numbers[1] == @own
    and @callees.size <= memo.max_calls
    and every call in 0..@callees.size { key.numbers[2 + call] == @callees[call] }
}

spec fn Writer.has_true_memo(self) -> Bool {
  @sources.size == @batch.summaries.size and every entry in @memo.contents() {
    entry is not some((key, index)) or (@sources.get(index) is some(source) and source.has_key(key))
  }
}

simd fn Writer.add_routine(edit self, routines: Routines, id: Int, effects: Effects) {
  proved require @has_true_memo()

  // A summary is used again only for the same code and effects.
  claim @has_true_memo()
  claim @batch.indexes.last() is some(index)
    and @sources.get(index) is some(source)
    and source.agrees_with(source_of(routines, id, effects))

  callees = routines.calls.successors(id)
  (body, own) = (routines.body_of(id), effects.number_of(id))
  var index = u32(@batch.summaries.size)
  if routines.is_common(body) {
    key = Key.of(body, own, callees.size, call => effects.number_of(callees[call]))
    index = @memo.get(key) else index
    @memo.put(key, index)
  }

  @batch.indexes.push(index)
  if index < @batch.summaries.size { return }

  @summarizer.summarize(edit @batch, routines, id, effects)
  @sources = proof_only(@sources + [source_of(routines, id, effects)])
}

// One is used for many routines, so that its lists are too.
type Summarizer {
  walker: Walker<1> = Walker(),
  planner: Planner = Planner(),
  callees: CalleeEffects = CalleeEffects(),
  passed_by_callees: PassedByCallees = Map(),
  passed: PassedOn = PassedOn {},
  fates: Rows<Fate> = Rows(),
  spare: Effect = Effect(),
}

// Gives a routine a new summary. Its old one stays in the batch, since others may share it.
fn Summarizer.redo(edit self, edit batch: Batch, routines: Routines, id: Int, effects: Effects) {
  @summarize(edit batch, routines, id, effects)
  batch.indexes[id % batch_size] = u32(batch.summaries.size - 1)
}

inline fn Summarizer.summarize(
  edit self,
  edit batch: Batch,
  routines: Routines,
  id: Int,
  effects: Effects,
) {
  claim batch.summaries.size == (old batch.summaries).size + 1
    and batch.indexes == old batch.indexes

  claim batch.summaries.last() is some(summary)
    and summary.walked == walked(@walker.effect, @walker.trace, @passed)
  claim @walker.has_settled(
    routines.code(id),
    routines.calls.successors(id).map(callee => effects.of(callee)),
  )
  claim effects.of(id).covers(@walker.effect)

  (callees, own) = (routines.calls.successors(id), effects.number_of(id))
  routine = routines.code(id)
  if id + 1 < routines.addresses.size {
    effects.table.prefetch(effects.number_of(id + 1))
    for callee in routines.calls.successors(id + 1) {
      effects.table.prefetch(effects.number_of(callee))
    }
  }

  @walk_and_check(routine, own, callees, effects)
  prove effects.of(id).covers(@walker.effect)
  first_step = batch.steps.size
  if not callees.is_empty() {
    @planner.add_plan(edit batch.steps, routine, @walker.trace, effects.table.all[own], @callees)
  }

  unsettled = restored_but_seen(@walker.effect, @walker.trace)
  @passed = find_passed_on(routine, @walker.trace, @callees, unsettled, @passed_by_callees)
  batch.add_summary(
    @walker.effect,
    @walker.trace,
    @passed,
    span(first_step, batch.steps.size),
    edit @fates,
  )
}

// Settling takes many shortcuts, and none has to be trusted. If one left an effect short of what
// its routine does, the program stops here, before anything is called preserved on the strength of
// it.
inline fn Summarizer.walk_and_check(
  edit self,
  routine: Code,
  own: u32,
  callees: [u32],
  effects: Effects,
) {
  // The walk has followed every path, given the callees' final effects. And the effect that the
  // routine's own callers are given has all that it found.
  claim @walker.has_settled(routine, callees.map(callee => effects.of(callee)))
  claim effects.table.all[own].covers(@walker.effect)

  @callees.clear()
  for index, callee in callees {
    invariant @callees.effects == callees[..index].map(done => effects.of(done))

    @callees.add(effects.table, effects.number_of(callee))
  }

  @walker.walk(routine, @callees)
  @spare.copy_from(effects.table.all[own])
  if @spare.join(@walker.effect) { panic("effects were left before they had settled") }
}

// The places that would be arguments, or might be, if they weren't restored.
inline fn restored_but_seen(effect: Effect, trace: Trace) -> Mask {
  if effect.is_partial { return 0 }

  var seen = trace.reachable.places
  for handoff in trace.handoffs { seen |= handoff.sources }
  each_left(effect, (_, values) => seen |= values)
  seen & effect.restored & ~trace.used.places
}

inline fn span(first: Int, end: Int) -> Span { Span { first: u32(first), end: u32(end) } }

inline fn Batch.add_summary(
  edit self,
  effect: Effect,
  trace: Trace,
  passed: PassedOn,
  steps: Span,
  edit fates: Rows<Fate>,
) {
  claim @summaries.size == (old @summaries).size + 1 and @indexes == old @indexes
  claim @summaries.last() is some(summary) and summary.walked == walked(effect, trace, passed)

  reads = reads_besides_saves(effect, trace, passed)
  summary = summary_without_lists(effect, trace, passed, reads.taken())
  (first_note, first_handoff) = (@notes.size, @handoffs.size)
  add_notes(edit @notes, effect, trace, passed, reads, summary.shown, edit fates)
  add_handoffs(edit @handoffs, trace, passed, summary.certain)
  @summaries.push(Summary {
    ..summary,
    has_may_take_notes: @notes[first_note..].any(note => note is :may_take(_, _, _)),
    notes: span(first_note, @notes.size),
    handoffs: span(first_handoff, @handoffs.size),
    steps,
  })
}

// `reachable` has the places that are needed because a pointer may read them.
inline fn summary_without_lists(
  effect: Effect,
  trace: Trace,
  passed: PassedOn,
  reachable: Mask,
) -> Summary {
  proved require reachable & effect.restored & ~passed.read.clues.places == 0
  claim result.walked == walked(effect, trace, passed)

  // A register isn't stored without a purpose, so one that isn't a save is certainly an argument.
  // But it may be a caller's save if it's left in some other place.
  (pushed, put_away) = left_elsewhere(effect, passed)
  not_callers_saves = register_bits & ~(pushed | put_away)
  certain = trace.used.places | (reachable & not_callers_saves)
  Summary {
    certain,
    possible: reachable & ~not_callers_saves,
    may_take: trace.stored_by_lost_pointer | (reachable & put_away),
    not_callers_saves,
    put_away,
    handed_off: handed_off(trace) & ~certain,
    restored: effect.restored,
    not_saves: never_saved(effect),
    shown: register_bits | trace.copied.places | slots_at_exit(effect),
    kept: left_in_place(effect),
    worked_on: trace.worked_on,
    shares_frame: not trace.shared_frames.is_empty(),
    passes_on_at_exit: passed.certain_at_exit != 0,
    exit: exit_of(effect),
    walked: proof_only(walked(effect, trace, passed)),
  }
}

// Keeps the handoffs that can still tell the later passes something.
inline fn add_handoffs(
  edit handoffs: List<Handoff>,
  trace: Trace,
  passed: PassedOn,
  certain: Mask,
) {
  for index, handoff in trace.handoffs {
    if handoff.sources & ~trace.worked_on != 0 { handoffs.push(handoff) }
    if passed.handed.get(index) is some(sources) and sources & ~certain != 0 {
      handoffs.push(Handoff { ..handoff, is_passed_on: true, sources })
    }
  }
}

inline fn handed_off(trace: Trace) -> Mask {
  var places: Mask = 0
  for handoff in trace.handoffs { places |= handoff.sources }
  places
}

inline fn exit_of(effect: Effect) -> Exit? {
  if not effect.returns { return none }

  Exit {
    stack_change: StackChange.of(effect.exit.registers[sp]),
    may_overwrite_caller: effect.exit.doubts_caller,
  }
}

inline fn slots_at_exit(effect: Effect) -> Mask {
  if not effect.returns { return 0 }

  var slots: Mask = 0
  for slot in effect.exit.slots { slots |= Place.slot(slot.offset).bit() }
  slots
}

// The places whose copies can't be saves. If a routine wasn't fully followed, any copy may be one.
inline fn never_saved(effect: Effect) -> Mask {
  if effect.is_partial { 0 } else { ~effect.restored }
}

inline fn reads_besides_saves(effect: Effect, trace: Trace, passed: PassedOn) -> StackReads {
  claim result.clues.places & effect.restored & ~passed.read.clues.places == 0

  var reads = copy passed.read
  for (places, at) in trace.reachable.firsts { reads.clues.add(places & never_saved(effect), at) }
  reads.by_exit |= trace.exit_reachable & never_saved(effect)
  reads
}

// The places that may be left with their own values.
inline fn left_in_place(effect: Effect) -> Mask {
  if not effect.returns { return 0 }

  var kept: Mask = 0
  for number in 0..sp {
    kept |= effect.exit.registers[number].sources() & (u64(1) << number)
  }

  for slot in effect.exit.slots { kept |= slot.value.sources() & Place.slot(slot.offset).bit() }
  kept
}

// Visits the places that a routine may change, with the others whose values it may leave there.
inline fn each_left(effect: Effect, visit: fn(Place, Mask)) {
  if not effect.returns { return }

  for number in 0..sp {
    visit(:register(u8(number)), effect.exit.registers[number].sources() & ~(u64(1) << number))
  }

  for slot in effect.exit.slots {
    visit(:slot(slot.offset), slot.value.sources() & ~Place.slot(slot.offset).bit())
  }
}

// The registers whose values may be in the words that a routine leaves pushed, and any others whose
// values it may leave in another place. What's left over from a save doesn't count.
inline fn left_elsewhere(effect: Effect, passed: PassedOn) -> (Mask, Mask) {
  var pushed: Mask = 0, others: Mask = 0
  each_left(effect, (place, values) => {
    real = if values & effect.restored == 0 {
      values
    } else {
      values & (~effect.restored | passed.at_exit.get(place))
    }

    if place is :slot(offset) and offset < 0 { pushed |= real } else { others |= real }
  })

  (pushed & register_bits, others & register_bits & ~pushed)
}
