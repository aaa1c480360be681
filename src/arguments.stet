// Settles which values each routine needs from its caller.
import ./code { Position }
import ./journal { Journal }
import ./places { Mask, Places, has_bit }
import ./places_table { PlacesTable }
import ./schedule { Callers, Schedule }
import ./summary { Summaries }
import ./trace { Handoff }
import ./worklist { Lookahead }

// These places are needed only because they're passed to the call with this number.
pub data Passing { places: Mask, at: Position, call: u32 }

// All are by id.
pub data Arguments {
  // The places that a routine needs whatever its caller does afterward. A value that it only copies
  // isn't among them, since each caller follows the copy for itself.
  needs: PlacesTable<1>,
  certain_needs: PlacesTable<1>,  // those that can't be a caller's saves

  // The places that it may need, though they look like saves. That's enough to make a result.
  doubtful: PlacesTable<1>,
  passings: Journal<Passing>,
}

pub simd fn settle(schedule: Schedule, callers: Callers, summaries: Summaries) -> Arguments {
  ranking = schedule.ranking
  var search = Search {
    table: PlacesTable(ranking.order.size),
    passings: Journal(ranking.order.size),
  }

  for id, rank in ranking.rank {
    own = summaries.of(id)
    search.set(rank, own.certain | own.possible, own.certain, own.doubtful)
  }

  var lookahead = Lookahead()
  ranking.settle((rank, edit work) => {
    lookahead.advance(rank, work, ranks => search.prefetch(ranks, schedule, summaries))
    if search.visit(rank, schedule, summaries) {
      callers.each_call_of(rank, (caller, _) => work.add(caller))
    }
  })

  search.passings.renumber(ranking.rank)
  Arguments {
    needs: search.table.gathered(ranking.rank, needed),
    certain_needs: search.table.gathered(ranking.rank, certainly_needed),
    doubtful: search.table.gathered(ranking.rank, perhaps_needed),
    passings: take search.passings,
  }
}

// Both are by rank.
type Search { table: PlacesTable<3>, passings: Journal<Passing> }

// The table's columns. A value that only a pointer may read is needed, but isn't certain if it's in
// a slot or is left in another place, as it may then be a caller's save, and not an argument.
const needed = 0
const certainly_needed = 1
const perhaps_needed = 2

inline fn Search.set(edit self, rank: Int, needs: Mask, certain: Mask, doubtful: Mask) {
  @table.set(rank, needed, Places { mask: needs })
  @table.set(rank, certainly_needed, Places { mask: certain })
  @table.set(rank, perhaps_needed, Places { mask: doubtful })
}

inline fn Search.prefetch(self, ranks: [u32], schedule: Schedule, summaries: Summaries) {
  for rank in ranks { summaries.prefetch(schedule.ranking.order[rank]) }
  for rank in ranks {
    for callee in schedule.callees_of(rank) { @table.prefetch(callee) }
  }

  for rank in ranks {
    for index in [0, 4, 8] {
      summaries.handoffs_of(schedule.ranking.order[rank]).prefetch(index)
    }
  }
}

spec fn Search.has_only_passed(
  self,
  before: Search,
  rank: Int,
  schedule: Schedule,
  summaries: Summaries,
) -> Bool {
  id = schedule.ranking.order.get(rank) else return true
  new = @table.at(rank, needed).mask & ~before.table.at(rank, needed).mask
  every bit in 0..64 {
    if has_bit(new, bit) and has_bit(summaries.of(id).walked.restored, bit) {
      any handoff in summaries.handoffs_of(id) {
        has_bit(handoff.sources, bit) and @makes_argument(schedule.callees_of(rank), handoff)
      }
    }
  }
}

spec fn Search.makes_argument(self, callees: [u32], handoff: Handoff) -> Bool {
  not handoff.is_by_address
    and callees.get(handoff.call) is some(callee)
    and (handoff.is_passed_on or has_bit(@table.at(callee, certainly_needed).mask, handoff.input))
}

// Returns whether the routine's needs grew.
inline fn Search.visit(edit self, rank: Int, schedule: Schedule, summaries: Summaries) -> Bool {
  // A place that's saved and restored comes to be needed only by being passed to a callee, in a
  // place that the callee certainly needs, or as a copy that isn't a save.
  claim @has_only_passed(old self, rank, schedule, summaries)

  id = schedule.ranking.order[rank]
  own = summaries.of(id)
  before = (
    @table.get(rank, needed).mask,
    @table.get(rank, certainly_needed).mask,
    @table.get(rank, perhaps_needed).mask,
  )
  var needs = before.0, certain = before.1, doubtful = before.2
  if own.handed_off & ~certain == 0 { return false }

  callees = schedule.callees_of(rank)
  for handoff in summaries.handoffs_of(id) {
    invariant needs == @table.at(rank, needed).mask
      and certain == @table.at(rank, certainly_needed).mask
    invariant @has_only_passed(old self, rank, schedule, summaries)

    callee = callees[handoff.call]
    input = u64(1) << Int(handoff.input)
    is_needed = @table.get(callee, needed).mask & input != 0
    is_doubtful = @table.get(callee, perhaps_needed).mask & input != 0
    if (if handoff.is_by_address { is_needed } else { is_doubtful }) { doubtful |= handoff.sources }
    if (not is_needed) | handoff.is_by_address | (handoff.sources & ~certain == 0) { continue }

    is_certain = @table.get(callee, certainly_needed).mask & input != 0
    is_real = is_certain or handoff.is_passed_on
    places = if is_real { handoff.sources } else { handoff.sources & own.not_saves }
    prove is_real == @makes_argument(callees, handoff)
    if places & ~needs != 0 {
      @passings.add(rank, Passing { places: places & ~needs, at: handoff.at, call: handoff.call })
    }

    needs |= places
    certain |= if is_certain { places } else { places & own.not_callers_saves }
    doubtful |= places & own.put_away
    @set(rank, needs, certain, doubtful)
  }

  @set(rank, needs, certain, doubtful & ~certain)
  (needs, certain, doubtful & ~certain) != before
}
