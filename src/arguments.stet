// Settles which values each routine needs from its caller.
import ./code { Position }
import ./journal { Journal }
import ./places { Mask, Places, register_bits }
import ./places_table { PlacesTable }
import ./schedule { Callers, Schedule }
import ./summary { Summaries }

// These places are needed only because they're passed to the call with this number.
pub data Passing { places: Mask, at: Position, call: u32 }

// Both are by id.
pub data Arguments {
  // The places that a routine needs whatever its caller does afterward. A value that it only copies
  // isn't among them, since each caller follows the copy for itself.
  needs: PlacesTable,
  passings: Journal<Passing>,
}

pub simd fn settle(schedule: Schedule, callers: Callers, summaries: Summaries) -> Arguments {
  count = schedule.ranking.order.size
  var search = Search {
    needs: PlacesTable(count),
    certain: PlacesTable(count),
    passings: Journal(count),
  }

  for id, rank in schedule.ranking.rank {
    own = summaries.of(id)
    search.set(rank, own.certain | own.possible, own.certain)
  }

  schedule.ranking.settle_with_prefetch(
    ids => {
      for id in ids { summaries.prefetch(id) }
      for id in ids {
        for index in [0, 4, 8] { summaries.handoffs_of(id).prefetch(index) }
      }
    },
    (rank, edit work) => {
      if search.visit(rank, schedule, summaries) {
        callers.each_call_of(rank, (caller, _) => work.add(caller))
      }
    },
  )

  Arguments { needs: search.needs.gathered(schedule.ranking.rank), passings: take search.passings }
}

// The tables are by rank. A slot that only a pointer may read is needed but isn't certain, as a
// caller may have a save there, and not an argument.
type Search { needs: PlacesTable, certain: PlacesTable, passings: Journal<Passing> }

inline fn Search.set(edit self, rank: Int, needs: Mask, certain: Mask) {
  @needs.set(rank, Places { mask: needs })
  @certain.set(rank, Places { mask: certain })
}

// Returns whether the routine's needs grew.
inline fn Search.visit(edit self, rank: Int, schedule: Schedule, summaries: Summaries) -> Bool {
  id = schedule.ranking.order[rank]
  own = summaries.of(id)
  before = (@needs.get(rank).mask, @certain.get(rank).mask)
  var needs = before.0, certain = before.1
  if own.handed_off & ~certain == 0 { return false }

  callees = schedule.callees_of(rank)
  for handoff in summaries.handoffs_of(id) {
    callee = callees[handoff.call]
    input = u64(1) << Int(handoff.input)
    if (@needs.get(callee).mask & input == 0) | (handoff.sources & ~certain == 0) { continue }

    // A register isn't stored without a purpose, so one that isn't a save is certainly an argument.
    is_certain = @certain.get(callee).mask & input != 0
    places = if is_certain { handoff.sources } else { handoff.sources & own.not_saves }
    if places & ~needs != 0 {
      @passings.add(id, Passing { places: places & ~needs, at: handoff.at, call: handoff.call })
    }

    needs |= places
    certain |= if is_certain { places } else { places & register_bits }
    @set(rank, needs, certain)
  }

  (needs, certain) != before
}
