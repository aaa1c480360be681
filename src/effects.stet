// Settles the effects of all the routines, which may call each other in cycles.
import ./code { Code }
import ./effect { CalleeEffects, Effect, EffectTable }
import ./forecasts { Forecasts, Pace }
import ./memo { Key, Memo }
import ./routines { Routines }
import ./schedule { Callers, Schedule }
import ./walker { Walker }
import ./worklist { Worklist }

// `numbers` has the place of each routine's effect in the table, by id.
pub type Effects { pub readonly table: EffectTable, pub readonly numbers: List<u32> }

pub inline fn Effects.number_of(self, id: Int) -> u32 { @numbers[id] }

pub spec fn Effects.of(self, id: Int) -> Effect {
  @table.all.get(@numbers.get(id) else 0) else Effect()
}

// Every routine starts as one that does nothing and never returns. Whenever a walk adds to an
// effect, the routine's callers are walked again. The answer doesn't depend on `pace`.
pub fn settle(
  routines: Routines,
  schedule: Schedule,
  callers: Callers,
  pace: Pace = Pace {},
) -> Effects {
  count = schedule.ranking.order.size
  progress = Progress(routines, schedule, callers)
  var settler = Settler {
    shared: Map.of_pairs([(Effect(), progress.first_shared)]),
    memo: Memo(min(count - progress.first_shared, 2048)),
    forecasts: Forecasts(count, pace),
    progress,
  }

  settler.run(schedule)
  numbers = schedule.ranking.rank.map(rank => settler.progress.numbers[rank])
  Effects { numbers, table: take settler.progress.table }
}

// How far the effects have got. Routines are given by rank.
pub type Progress {
  routines: read Routines,
  schedule: read Schedule,
  callers: read Callers,

  // A routine whose body is common has an effect from `first_shared` up, which never changes and is
  // unlike the others there. Any other routine has one of its own, which is edited.
  pub readonly table: EffectTable,
  first_shared: u32,

  bodies: List<u32>,
  numbers: List<u32>,
  calls_reached: List<u32>,  // by the latest walk
}

fn Progress.new(routines: Routines, schedule: Schedule, callers: Callers) -> Progress {
  bodies = schedule.ranking.order.map(id => routines.body_of(id))
  var own_count: u32 = 0
  first_shared = u32(bodies.count(body => not routines.is_common(body)))
  numbers = bodies.map(body => {
    if routines.is_common(body) { first_shared } else { replace(edit own_count, own_count + 1) }
  })

  table = EffectTable(first_shared + 1)
  calls_reached = List.filled(bodies.size, u32(0))
  Progress { routines, schedule, callers, table, first_shared, bodies, numbers, calls_reached }
}

pub inline fn Progress.code_of(self, rank: Int) -> Code { @routines.code_of(@bodies[rank]) }
pub inline fn Progress.callees_of(self, rank: Int) -> [u32] { @schedule.callees_of(rank) }
pub inline fn Progress.number_of(self, rank: Int) -> u32 { @numbers[rank] }
pub inline fn Progress.is_shared(self, rank: Int) -> Bool { @numbers[rank] >= @first_shared }

// Visits each call of a routine, with whether its caller reached it. If not, the caller needn't be
// walked again for its sake.
pub inline fn Progress.each_affected_caller(self, rank: Int, visit: fn(u32, Bool)) {
  @callers.each_call_of(rank, (caller, bit) => visit(caller, @calls_reached[caller] & bit != 0))
}

// A walk takes longer than a read from memory, so each one overlaps the reads for the next two.
pub inline fn Progress.prefetch(self, next: Int, later: Int) {
  @routines.prefetch_code(@bodies[next])
  @table.prefetch(@numbers[next])
  for callee in @callees_of(next) { @table.prefetch(@numbers[callee]) }
  @routines.prefetch_body(@bodies[later])
  @callees_of(later).prefetch(0)
}

type Settler {
  progress: Progress,
  shared: Map<Effect, u32>,  // the numbers of the shared effects
  memo: Memo<Outcome>,
  forecasts: Forecasts,
  walker: Walker<0> = Walker(),
  callees: CalleeEffects = CalleeEffects(),

  // An effect can't take back a guess about a jump through a register. So a routine's walks are put
  // aside until one reaches another exit, or it's released because nothing in its group is due.
  waiting: List<u32> = [],
  released: Set<u32> = Set(),
}

// What a visit to a routine with a common body comes to.
type Outcome { number: u32, calls_reached: u32 }

simd fn Settler.run(edit self, schedule: Schedule) {
  schedule.ranking.settle((rank, edit work) => {
    is_visible = if @progress.is_shared(rank) {
      @visit_shared(rank)
    } else {
      @visit_own(rank, work)
    }

    if is_visible {
      @progress.each_affected_caller(
        rank,
        (caller, is_affected) => work.add_if(is_affected, caller),
      )
    }

    if not @waiting.is_empty() and work.first_due(work.first, work.end) is none {
      @release(edit work)
    }
  })
}

// Starts a new sweep of the group, in which no routine that has waited does so again.
fn Settler.release(edit self, edit work: Worklist<2>) {
  work.enter_group(work.first, work.end)
  while @waiting.pop() is some(rank) {
    @released.add(rank)
    work.add(rank)
  }
}

// Returns whether the latest walk, which was of this routine, is put aside.
inline fn Settler.try_to_wait(edit self, rank: Int) -> Bool {
  if not @walker.has_guessed_sp_early(@progress.code_of(rank)) or @released.has(u32(rank)) {
    return false
  }

  @waiting.push(u32(rank))
  true
}

// Both kinds of visit return whether the routine's effect grew in a way that its callers may see.
inline fn Settler.visit_own(edit self, rank: Int, work: Worklist<2>) -> Bool {
  @forecasts.advance(rank, work, @progress)
  number = @progress.numbers[rank]
  if @forecasts.confirmed(rank, @progress.callees_of(rank)) is some(forecast) {
    @progress.calls_reached[rank] = forecast.calls_reached
    @progress.table.set(number, @forecasts.table_for(rank), forecast.grown else return false)
    @forecasts.note_growth(rank, is_as_forecast: true)
    return forecast.is_visible
  }

  @progress.prefetch(rank, rank)
  if work.peek() is some(next) { @progress.prefetch(next, work.peek_after(next) else next) }
  @walk(rank)
  @progress.calls_reached[rank] = @walker.calls_reached
  if @try_to_wait(rank) { return false }

  growth = @progress.table.join(number, @walker.effect)
  if growth != :no_growth {
    @forecasts.note_growth(rank, @forecasts.foresaw(rank, @progress.table.all[number]))
  }

  growth == :visible
}

inline fn Settler.visit_shared(edit self, rank: Int) -> Bool {
  // In a dense sweep, this routine's turn is coming soon.
  for callee in @progress.callees_of(min(rank + 8, @progress.numbers.size - 1)) {
    @progress.numbers.prefetch(callee)
  }

  before = @progress.numbers[rank]
  callees = @progress.callees_of(rank)
  key = Key.of(
    @progress.bodies[rank],
    before,
    callees.size,
    call => @progress.numbers[callees[call]],
  )
  outcome = @memo.get(key) else @work_out(rank, key)
  (@progress.numbers[rank], @progress.calls_reached[rank]) = (outcome.number, outcome.calls_reached)
  if outcome.number != before { @forecasts.note_growth(rank, is_as_forecast: false) }
  outcome.number != before
}

simd fn Settler.work_out(edit self, rank: Int, key: Key) -> Outcome {
  @walk(rank)
  var number = @progress.numbers[rank], joined = copy @progress.table.all[number]
  if not @try_to_wait(rank) and joined.join(@walker.effect) {
    number = @shared.get_or_insert_by(joined, () => @progress.table.add(joined))
  }

  // The number of an effect that may be edited doesn't say what it is. Nor does a key say whether
  // the routine has been released.
  outcome = Outcome { number, calls_reached: @walker.calls_reached }
  if @progress.callees_of(rank).all(callee => @progress.is_shared(callee))
      and not @walker.has_guessed_sp_early(@progress.code_of(rank)) {
    @memo.put(key, outcome)
  }

  outcome
}

inline fn Settler.walk(edit self, rank: Int) {
  @callees.clear()
  for callee in @progress.callees_of(rank) {
    @callees.add(@progress.table, @progress.numbers[callee])
  }

  @walker.walk(@progress.code_of(rank), @callees)
}
