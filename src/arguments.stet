// Settles which values each routine needs from its caller.
//
// The claim here is about one visit. What each call is handed, which needs are certain, and how the
// pass starts, ends and is read out rely on tests.
import ./code { Position }
import ./journal { Journal }
import ./places { Mask, Places, has_bit }
import ./places_table { PlacesTable }
import ./schedule { Callers, Schedule }
import ./summary { Summaries }
import ./trace { Handoff }
import ./worklist { Lookahead }

// These places are needed only because they're passed to the call with this number.
pub data Passing { places: Mask, at: Position, call: u32 }

// All are by id.
pub data Arguments {
  // The places that a routine needs whatever its caller does afterward. A value that it only copies
  // isn't among them, since each caller follows the copy for itself.
  needs: PlacesTable<1>,
  certain_needs: PlacesTable<1>,  // those that can't be a caller's saves

  // The places that it may take, though they look like saves. That's enough to make a result.
  may_take: PlacesTable<1>,
  passings: Journal<Passing>,
}

pub simd fn settle(schedule: Schedule, callers: Callers, summaries: Summaries) -> Arguments {
  ranking = schedule.ranking
  var search = Search {
    table: PlacesTable(ranking.order.size),
    passings: Journal(ranking.order.size),
  }

  for id, rank in ranking.rank {
    own = summaries.of(id)
    search.set(rank, own.certain | own.possible, own.certain, own.may_take)
  }

  var lookahead = Lookahead()
  ranking.settle((rank, edit work) => {
    lookahead.advance(rank, work, ranks => search.prefetch(ranks, schedule, summaries))
    if search.visit(rank, schedule, summaries) {
      callers.each_call_of(rank, (caller, _) => work.add(caller))
    }
  })

  search.passings.renumber(ranking.rank)
  Arguments {
    needs: search.table.gathered(ranking.rank, needs_column),
    certain_needs: search.table.gathered(ranking.rank, certain_column),
    may_take: search.table.gathered(ranking.rank, may_take_column),
    passings: take search.passings,
  }
}

// Both are by rank.
type Search { table: PlacesTable<3>, passings: Journal<Passing> }

// The table's columns. A value that only a pointer may read is needed, but isn't certain if it's in
// a slot or is left in another place, as it may then be a caller's save, and not an argument.
const needs_column = 0
const certain_column = 1
const may_take_column = 2

inline fn Search.set(edit self, rank: Int, needs: Mask, certain: Mask, may_take: Mask) {
  @table.set(rank, needs_column, Places { mask: needs })
  @table.set(rank, certain_column, Places { mask: certain })
  @table.set(rank, may_take_column, Places { mask: may_take })
}

inline fn Search.prefetch(self, ranks: [u32], schedule: Schedule, summaries: Summaries) {
  for rank in ranks { summaries.prefetch(schedule.ranking.order[rank]) }
  for rank in ranks {
    for callee in schedule.callees_of(rank) { @table.prefetch(callee) }
  }

  for rank in ranks {
    for index in [0, 4, 8] {
      summaries.handoffs_of(schedule.ranking.order[rank]).prefetch(index)
    }
  }
}

spec fn Search.has_only_passed(
  self,
  before: Search,
  rank: Int,
  schedule: Schedule,
  summaries: Summaries,
) -> Bool {
  id = schedule.ranking.order.get(rank) else return true
  new = @table.at(rank, needs_column).mask & ~before.table.at(rank, needs_column).mask
  every bit in 0..64 {
    if has_bit(new, bit) and has_bit(summaries.of(id).walked.restored, bit) {
      any handoff in summaries.handoffs_of(id) {
        has_bit(handoff.sources, bit) and @makes_argument(schedule.callees_of(rank), handoff)
      }
    }
  }
}

spec fn Search.makes_argument(self, callees: [u32], handoff: Handoff) -> Bool {
  not handoff.is_by_address
    and callees.get(handoff.call) is some(callee)
    and (handoff.is_passed_on or has_bit(@table.at(callee, certain_column).mask, handoff.input))
}

// Returns whether the routine's needs grew.
inline fn Search.visit(edit self, rank: Int, schedule: Schedule, summaries: Summaries) -> Bool {
  // A place that's saved and restored comes to be needed only by being passed to a callee, in a
  // place that the callee certainly needs, or as a copy that isn't a save.
  claim @has_only_passed(old self, rank, schedule, summaries)

  id = schedule.ranking.order[rank]
  own = summaries.of(id)
  before = (
    @table.get(rank, needs_column).mask,
    @table.get(rank, certain_column).mask,
    @table.get(rank, may_take_column).mask,
  )
  var needs = before.0, certain = before.1, may_take = before.2
  if own.handed_off & ~certain == 0 { return false }

  callees = schedule.callees_of(rank)
  for handoff in summaries.handoffs_of(id) {
    invariant needs == @table.at(rank, needs_column).mask
      and certain == @table.at(rank, certain_column).mask
    invariant @has_only_passed(old self, rank, schedule, summaries)

    callee = callees[handoff.call]
    is_needed = handoff.is_among(@table.get(callee, needs_column).mask)
    may_be_taken = handoff.is_among(@table.get(callee, may_take_column).mask)
    if (if handoff.is_by_address { is_needed } else { may_be_taken }) {
      may_take |= handoff.sources
    }

    if (not is_needed) | handoff.is_by_address | (handoff.sources & ~certain == 0) { continue }

    is_certain = handoff.is_among(@table.get(callee, certain_column).mask)
    is_real = is_certain or handoff.is_passed_on
    places = if is_real { handoff.sources } else { handoff.sources & own.not_saves }
    prove is_real == @makes_argument(callees, handoff)
    if places & ~needs != 0 {
      @passings.add(rank, Passing { places: places & ~needs, at: handoff.at, call: handoff.call })
    }

    needs |= places
    certain |= if is_certain { places } else { places & own.not_callers_saves }
    may_take |= places & own.put_away
    @set(rank, needs, certain, may_take)
  }

  @set(rank, needs, certain, may_take & ~certain)
  (needs, certain, may_take & ~certain) != before
}
