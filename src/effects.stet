// Settles the effects of all the routines, which may call each other in cycles.
import parallel
import ./effect { Effect, EffectTable, Outline }
import ./memo { Key, Memo }
import ./routines { Routines }
import ./schedule { Callers, Schedule }
import ./walker { Walker }
import ./worklist { Worklist }

// `numbers` has the place of each routine's effect in the table, by id.
pub type Effects { pub readonly table: EffectTable, numbers: List<u32> }

pub inline fn Effects.number_of(self, id: Int) -> u32 { @numbers[id] }

// Every routine starts as one that does nothing and never returns. Whenever a walk adds to an
// effect, the routine's callers are walked again.
pub fn settle(routines: Routines, schedule: Schedule, callers: Callers) -> Effects {
  var settler = Settler(routines, schedule)
  settler.run(callers)
  Effects {
    numbers: schedule.ranking.rank.map(rank => settler.numbers[rank]),
    table: take settler.table,
  }
}

type Settler {
  routines: read Routines,
  schedule: read Schedule,

  // A routine whose body is common has an effect from `first_shared` up, which never changes and is
  // unlike the others there. Any other routine has one of its own, which is edited.
  table: EffectTable,
  first_shared: u32,
  shared: Map<Effect, u32>,

  // These are by rank. A routine needn't be walked again for the sake of a call that it didn't
  // reach.
  bodies: List<u32>,
  numbers: List<u32>,
  calls_reached: List<u32>,

  memo: Memo<Outcome>,
  walker: Walker<0> = Walker(),
  callees: List<u32> = [],  // the numbers of their effects
}

// What a visit to a routine with a common body comes to.
type Outcome { number: u32, calls_reached: u32 }

fn Settler.new(routines: Routines, schedule: Schedule) -> Settler {
  count = schedule.ranking.order.size
  bodies = schedule.ranking.order.map(id => routines.body_of(id))
  first_shared = u32(bodies.count(body => not routines.is_common(body)))
  var next: u32 = 0
  numbers = bodies.map(body => if routines.is_common(body) {
    first_shared
  } else {
    replace(edit next, next + 1)
  })

  Settler {
    routines,
    schedule,
    table: EffectTable {
      all: parallel.filled_by(first_shared + 1, _ => Effect {}),
      outlines: List.filled(first_shared + 1, Outline {}),
    },
    first_shared,
    shared: Map.of_pairs([(Effect {}, first_shared)]),
    bodies,
    numbers,
    calls_reached: List.filled(count, u32(0)),
    memo: Memo(min(count - first_shared, 2048)),
  }
}

simd fn Settler.run(edit self, callers: Callers) {
  @schedule.ranking.settle((rank, edit work) => {
    if @numbers[rank] < @first_shared { @prefetch(work) }
    has_grown = if @numbers[rank] < @first_shared { @visit_own(rank) } else { @visit_shared(rank) }
    if not has_grown { return }
    callers.each_call_of(
      rank,
      (caller, bit) => work.add_if(@calls_reached[caller] & bit != 0, caller),
    )
  })
}

// A walk takes longer than a read from memory, so each one overlaps the reads for the next two.
inline fn Settler.prefetch(self, work: Worklist<2>) {
  next = work.peek() else return
  @routines.prefetch_code(@bodies[next])
  @table.all.prefetch(@numbers[next])
  @table.all.prefetch(@numbers[next] + 1)
  for callee in @schedule.callees_of(next) { @table.outlines.prefetch(@numbers[callee]) }
  if work.peek_after(next) is some(later) { @routines.prefetch_body(@bodies[later]) }
}

// Both kinds of visit return whether the routine's effect grew in a way that its callers may see.
inline fn Settler.visit_own(edit self, rank: Int) -> Bool {
  @walk(rank)
  @calls_reached[rank] = @walker.calls_reached
  edit effect = @table.all[@numbers[rank]]
  if not effect.join(@walker.effect) { return false }
  outline = effect.outline()
  (replace(edit @table.outlines[@numbers[rank]], outline) != outline) | outline.has_details()
}

inline fn Settler.visit_shared(edit self, rank: Int) -> Bool {
  before = @numbers[rank]
  callees = @schedule.callees_of(rank)
  key = Key.of(@bodies[rank], before, callees.size, call => @numbers[callees[call]])
  outcome = @memo.get(key) else @work_out(rank, key)
  (@numbers[rank], @calls_reached[rank]) = (outcome.number, outcome.calls_reached)
  outcome.number != before
}

simd fn Settler.work_out(edit self, rank: Int, key: Key) -> Outcome {
  @walk(rank)
  var number = @numbers[rank], joined = copy @table.all[number]
  if joined.join(@walker.effect) {
    number = @shared.get_or_insert(joined, u32(@table.all.size))
    if number == @table.all.size {
      @table.outlines.push(joined.outline())
      @table.all.push(joined)
    }
  }

  // The number of an effect that may be edited doesn't say what it is.
  outcome = Outcome { number, calls_reached: @walker.calls_reached }
  if @callees.all(callee => callee >= @first_shared) { @memo.put(key, outcome) }
  outcome
}

inline fn Settler.walk(edit self, rank: Int) {
  @callees.clear()
  for callee in @schedule.callees_of(rank) { @callees.push(@numbers[callee]) }
  @walker.walk(@routines.code_of(@bodies[rank]), @callees, @table)
}
