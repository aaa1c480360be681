// What it means for a walk to have followed every path through a routine. None of this is built.
import ./code { Code, Op, no_block }
import ./effect { Effect }
import ./frame { Frame }
import ./rules { is_end, is_step }

// `entries` has what may be true where each block starts, or none if it isn't reached.
pub spec fn is_reached_by<traced>(
  entries: [Frame<traced>?],
  block: Int,
  frame: Frame<traced>,
) -> Bool {
  entries.get(block) is some(some(entry)) and entry.covers(frame)
}

// A block's operations, of which the first only gives its position.
pub spec fn ops_of(routine: Code, number: Int) -> [Op] {
  block = routine.blocks.get(number) else return []
  if block.first <= block.end <= routine.ops.size {
    routine.ops[block.first..block.end]
  } else {
    []
  }
}

pub spec fn is_successor(routine: Code, number: Int, next: Int) -> Bool {
  block = routine.blocks.get(number) else return false
  next != no_block
    and block.successors[0] != no_block
    and (next == block.successors[0] or next == block.successors[1])
}

// Whether a path has the frame at a block's start, and then after each of some of its operations.
pub spec fn is_path<traced>(path: [Frame<traced>], ops: [Op], callees: [Effect]) -> Bool {
  1 <= path.size <= max(ops.size, 1)
    and every index in 1..path.size { is_step(path[index - 1], ops[index], callees, path[index]) }
}

// Whether a path through a block ends as `effect` allows, or else reaches each of the next blocks.
pub spec fn is_whole_path<traced>(
  path: [Frame<traced>],
  routine: Code,
  number: Int,
  entries: [Frame<traced>?],
  callees: [Effect],
  effect: Effect,
) -> Bool {
  opaque

  claim not result or path.size > 0

  ops = ops_of(routine, number)
  if not is_path(path, ops, callees) { return false }
  last = path[path.size - 1]
  if path.size < ops.size { return is_end(last, ops[path.size], callees, effect) }
  every next: u32 {
    not is_successor(routine, number, next) or is_reached_by(entries, next, last)
  }
}

// Whether a path starts from all that may be true where its block does, if that's reached at all.
pub spec fn is_up_to_date<traced>(path: [Frame<traced>], entry: Frame<traced>?) -> Bool {
  entry is not some(reached) or (path.size > 0 and path[0].covers(reached))
}

// Whether nothing more is to be found. The routine starts with each place holding its own value,
// and each block that's reached has been followed from its final entry, to its successors' entries
// or to a return that `effect` allows for.
pub spec fn is_settled<traced>(
  routine: Code,
  callees: [Effect],
  effect: Effect,
  entries: [Frame<traced>?],
  paths: [List<Frame<traced>>],
) -> Bool {
  entries.size == routine.blocks.size
    and paths.size == entries.size
    and is_reached_by(entries, routine.entry_block, Frame<traced> {})
    and every number, entry in entries {
      is_up_to_date(paths[number], entry)
        and (entry is none
          or is_whole_path(paths[number], routine, number, entries, callees, effect))
    }
}

// Whether every entry has all that it had before.
pub spec fn have_grown<traced>(before: [Frame<traced>?], after: [Frame<traced>?]) -> Bool {
  after.size == before.size and every number, entry in before {
    entry is not some(earlier) or is_reached_by(after, number, earlier)
  }
}

pub proof fn growth_keeps_path_whole<traced>(
  path: [Frame<traced>],
  routine: Code,
  number: Int,
  callees: [Effect],
  entries: [Frame<traced>?],
  later_entries: [Frame<traced>?],
  effect: Effect,
  later_effect: Effect,
) {
  require have_grown(entries, later_entries) and later_effect.keeps_exit_of(effect)

  claim if is_whole_path(path, routine, number, entries, callees, effect) {
    is_whole_path(path, routine, number, later_entries, callees, later_effect)
  }

  ops = ops_of(routine, number)
  if 0 < path.size < ops.size {
    rules.growth_keeps_end(path[path.size - 1], ops[path.size], callees, effect, later_effect)
  }
}
