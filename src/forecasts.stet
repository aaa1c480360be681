// Lets other cores walk routines ahead of their turn, while effects are settling. What such a walk
// finds is a forecast.
//
// The report depends on the order of the walks, so that order is kept. In each round, the next due
// routines are divided into stretches. A forecaster sweeps its stretch as if nothing before it had
// changed. When a routine's turn really comes, the forecast is used only if it was made from the
// effects that hold by then. Most are, since a routine calls few of those just before its stretch.
import ./effect { CalleeEffects, Effect, EffectTable }
import ./effects { Progress }
import ./places { has_bit }
import ./schedule { call_bit }
import ./walker { Walker }
import ./worklist { Worklist }

const forecaster_count = 8

// A routine is left for its turn if its calls don't have a bit each, or if it would hold up a
// round.
const max_calls = 32
const max_blocks = 1000

// A stretch ends at `most` due routines, or once it has `fewest` and is `width` ranks wide. If it
// gets 16 times that wide first, there's too little due for a round to pay.
pub data Pace { most: Int = 200, fewest: Int = 12, width: Int = 400 }

// What has become of a routine's effect since the round began.
type Change = unchanged | as_forecast | otherwise

// What a walk came to.
pub data Forecast {
  calls_reached: u32,
  calls_forecast: u32,  // the calls for which it was given a forecast effect
  grown: u16?,          // the place of its new effect in its forecaster's table
  is_visible: Bool,     // whether its callers have to be walked again
}

// Whether the walk didn't reach a call, or else gave it the effect that it turned out to have.
spec fn Forecast.assumed_rightly(self, call: Int, change: Change) -> Bool {
  not has_bit(@calls_reached, call % 32)
    or change == if has_bit(@calls_forecast, call % 32) { Change.as_forecast } else { :unchanged }
}

pub type Forecasts {
  pace: Pace,
  forecasters: List<Forecaster>,

  // The ranks that this round is for, and the latest to have had its turn.
  first: Int = 0,
  end: Int = 0,
  latest: Int = -1,
  unvisited: Int = 0,  // No rank from this up has had a turn.

  changes: List<Change>,  // by rank
  changed: List<u32> = [],
}

type Forecaster {
  first: Int = 0,
  forecasts: List<Forecast?> = [],  // by rank, from `first`
  table: EffectTable = EffectTable(),
  grown_count: Int = 0,  // how much of the table is in use
  due: Worklist<1> = Worklist(),
  walker: Walker<0> = Walker(),
  callees: CalleeEffects = CalleeEffects(),
}

pub fn Forecasts.new(routine_count: Int, pace: Pace) -> Forecasts {
  Forecasts {
    pace,
    forecasters: List.filled_by(forecaster_count, _ => Forecaster {}),
    changes: List.filled(routine_count, Change.unchanged),
  }
}

// Called as a routine's turn comes. It starts a round if the last one is over.
pub inline fn Forecasts.advance(edit self, rank: Int, work: Worklist<2>, progress: Progress) {
  has_swept_large_group = rank <= @latest and work.group_size() > forecaster_count * @pace.most
  if rank >= @end or rank < @first or has_swept_large_group { @start_round(rank, work, progress) }
  @latest = rank
  @unvisited = max(@unvisited, rank + 1)
}

fn Forecasts.start_round(edit self, rank: Int, work: Worklist<2>, progress: Progress) {
  while @changed.pop() is some(earlier) { @changes[earlier] = :unchanged }

  // A later group's turn is far off, unless this group is being swept for the first time.
  limit = if rank >= @unvisited { @changes.size } else { work.end }
  (@first, @end) = (rank, rank + 1)
  var due_count = 0
  for edit forecaster in @forecasters {
    first = @end
    var count = 0
    last = min(first + 16 * @pace.width, limit)
    while count < @pace.most and (count < @pace.fewest or @end - first < @pace.width) {
      next = work.first_due(@end, last) else {
        @end = last
        break
      }

      (@end, count) = (next + 1, count + 1)
    }

    forecaster.reset(first, @end)
    due_count += count
  }

  if due_count < 4 * @pace.fewest {
    for edit forecaster in @forecasters { forecaster.reset(@end, @end) }
  } else {
    @forecasters.parallel_each((_, edit forecaster) => forecaster.sweep(work, progress))
  }
}

fn Forecaster.reset(edit self, first: Int, end: Int) {
  @first = first
  @due.reset(end - first)
  @forecasts.clear()
}

simd fn Forecaster.sweep(edit self, work: Worklist<2>, progress: Progress) {
  end = @first + @due.end
  @forecasts.grow_by(end - @first, none)
  @grown_count = 0
  var from = @first
  while work.first_due(from, end) is some(rank) {
    @due.add(rank - @first)
    from = rank + 1
  }

  while @due.next() is some(index) {
    if @due.peek() is some(next) {
      progress.prefetch(@first + next, @first + (@due.peek_after(next) else next))
    }

    rank = @first + index
    forecast = @forecast(rank, progress) else continue
    @forecasts[index] = forecast
    if not forecast.is_visible { continue }
    progress.each_affected_caller(rank, (caller, is_affected) => {
      if rank < caller < end { @due.add_if(is_affected, caller - @first) }
    })
  }
}

spec fn Forecaster.has_forecast_growth(self, rank: u32) -> Bool {
  @forecasts.get(rank - @first) is some(some(forecast)) and forecast.grown is not none
}

inline fn Forecaster.forecast(edit self, rank: Int, progress: Progress) -> Forecast? {
  // Each call's bit says whether that call, and no other, was given a forecast effect.
  claim if result is some(forecast) {
    every call, callee in progress.callees_of(rank) {
      has_bit(forecast.calls_forecast, call % 32) == (old self).has_forecast_growth(callee)
    }
  }

  (routine, callees) = (progress.code_of(rank), progress.callees_of(rank))
  if progress.is_shared(rank) or callees.size > max_calls or routine.blocks.size > max_blocks {
    return none
  }

  var calls_forecast: u32 = 0
  @callees.clear()
  for call, callee in callees {
    invariant every earlier in 0..32 {
      has_bit(calls_forecast, earlier)
        == (earlier < call and @has_forecast_growth(callees[earlier]))
    }

    if @forecasts.get(callee - @first) is some(some(earlier)) and earlier.grown is some(number) {
      @callees.add(@table, number)
      calls_forecast |= call_bit(u32(call))
    } else {
      @callees.add(progress.table, progress.number_of(callee))
    }
  }

  // Whether a guess about sp has to wait for other exits is only known in the routine's turn.
  @walker.walk(routine, @callees)
  if @walker.has_guessed_sp_early(routine) { return none }

  number = @grown_count
  if number == @table.all.size { _ = @table.add(Effect()) }
  @table.set(number, progress.table, progress.number_of(rank))
  growth = @table.join(number, @walker.effect)
  @grown_count += Int(growth != :no_growth)
  Forecast {
    calls_reached: @walker.calls_reached,
    calls_forecast,
    grown: if growth == :no_growth { none } else { u16(number) },
    is_visible: growth == :visible,
  }
}

inline fn Forecasts.forecaster_for(self, rank: Int) -> read Forecaster {
  @forecasters[@forecasters[1..].count(forecaster => forecaster.first <= rank)]
}

// Returns the forecast for a routine, if it was made from the effects that hold now.
pub inline fn Forecasts.confirmed(self, rank: Int, callees: [u32]) -> Forecast? {
  claim if result is some(forecast) {
    @changes[rank] == :unchanged
      and every call, callee in callees { forecast.assumed_rightly(call, @changes[callee]) }
  }

  forecaster = @forecaster_for(rank)
  forecast = try try forecaster.forecasts.get(rank - forecaster.first)
  var is_right = @changes[rank] == :unchanged
  for call, callee in callees {
    invariant not is_right
      or (@changes[rank] == :unchanged
        and every done in 0..call { forecast.assumed_rightly(done, @changes[callees[done]]) })

    bit = call_bit(u32(call))
    assumed: Change = if forecast.calls_forecast & bit != 0 { :as_forecast } else { :unchanged }
    is_right &= (@changes[callee] == assumed) | (forecast.calls_reached & bit == 0)
  }

  if is_right { forecast } else { none }
}

// The table that has a routine's forecast effect.
pub inline fn Forecasts.table_for(self, rank: Int) -> read EffectTable {
  @forecaster_for(rank).table
}

// Whether a routine's effect was forecast to grow to this, even if it was for a wrong reason.
pub inline fn Forecasts.foresaw(self, rank: Int, effect: Effect) -> Bool {
  forecaster = @forecaster_for(rank)
  forecaster.forecasts.get(rank - forecaster.first) is some(some(forecast))
    and forecast.grown is some(number)
    and forecaster.table.all[number] == effect
}

// Has to be told of every effect that grows.
pub inline fn Forecasts.note_growth(edit self, rank: Int, is_as_forecast: Bool) {
  if @changes[rank] == :unchanged { @changed.push(u32(rank)) }
  @changes[rank] = if is_as_forecast { :as_forecast } else { :otherwise }
}
