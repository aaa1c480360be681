// Settles which of the values that a routine leaves are used by its callers. It follows each
// caller's plan, keeping the set of places whose values are still to be used.
import graph { Graph }
import ./code { Position, address_at }
import ./effects { Effects }
import ./journal { Journal }
import ./places { Mask, PlaceSet, Places, each_bit, register_bits }
import ./places_table { PlacesTable }
import ./plan { Call, Step }
import ./processor { sp }
import ./schedule { Ranking }
import ./summary { Summaries }
import ./worklist { Worklist }

// `at` is the address of the first call after which the values that a routine puts in these places
// were found to be used.
pub data Use { places: Places, at: u32 }

// `ranking` has callers first, and all else is by id.
pub simd fn settle(
  calls: Graph,
  ranking: Ranking,
  addresses: [u32],
  needs: PlacesTable,
  summaries: Summaries,
  effects: Effects,
) -> Journal<Use> {
  count = addresses.size
  var search = Search {
    rank: ranking.rank,
    needs,
    effects,
    demands: PlacesTable(count),
    uses: Journal(count),
  }

  ranking.settle((rank, edit work) => {
    id = ranking.order[rank]
    callees = calls.successors(id)
    if callees.is_empty() { return }
    search.entry = addresses[id]
    search.visit(id, summaries.plan_of(id), callees, edit work)
  })

  take search.uses
}

type Search {
  rank: [u32],
  needs: read PlacesTable,
  effects: read Effects,

  // The places that callers use after each routine returns, whether or not it changes them.
  demands: PlacesTable,
  uses: Journal<Use>,

  // The rest is about the routine that's being visited.
  entry: u32 = 0,
  due: Worklist<1> = Worklist(),
  blocks: List<Block> = [],
  live: PlaceSet = PlaceSet(),
}

type Block { first_step: Int = 1, live_after: PlaceSet = PlaceSet() }

inline fn Search.visit(edit self, id: Int, steps: [Step], callees: [u32], edit work: Worklist<2>) {
  :blocks(count) = steps[0] else panic("a plan begins with its number of blocks")
  while @blocks.size <= count { @blocks.push(Block {}) }
  for edit block in @blocks[..count] { block.live_after.clear() }
  @due.reset_to_all(count)
  while @due.next() is some(block) {
    @live.clear()
    @live.add_all(@blocks[block].live_after)
    var next = @blocks[block].first_step
    loop {
      next += 1
      match steps[next - 1] {
        :transfer(transfer) => @live.mask = transfer.apply(@live.mask)
        :call(call) => @call_back(call, callees[call.index], edit work)
        :flow(earlier, is_last) => {
          @due.add_if(@blocks[earlier].live_after.add_all(@live), earlier)
          if is_last { break }
        }
        :leave => {
          demanded = @demands.get(id)
          @live.add_inputs(demanded.mask, 0)
          Places { pushed: demanded.pushed }.each_slot(offset => @live.add_slot(offset))
        }
        :stop => break
        :load_far(to, offset) => if @live.remove_register(to) or to == sp { @live.add_slot(offset) }
        :store_far(from, offset) => if @live.remove_slot(offset) {
          @live.mask |= u64(1) << Int(from)
        }
        :read_far(offset) => @live.add_slot(offset)
        :drop_below(top) => @live.remove_slots_below(top)
        :blocks(_) => panic("a block ends before the next plan")
      }
    }

    // The first sweep takes every block in order, so this is known in time.
    @blocks[block + 1].first_step = next
  }
}

inline fn Search.call_back(edit self, call: Call, callee: Int, edit work: Worklist<2>) {
  var inputs = @needs.get(callee).mask
  if call.is_simple {
    registers = @live.mask & register_bits
    @demand(callee, Places { mask: registers }, Places { mask: call.altered }, call.at, edit work)
    inputs |= registers & u64(call.kept)
  } else {
    inputs |= @use_outputs(call, callee, edit work)
  }

  @live.mask &= ~register_bits
  @live.add_inputs(inputs, call.top.map(top => Int(top)))
}

// Notes which of the callee's places are used, and returns those that it may have copied to them.
simd fn Search.use_outputs(edit self, call: Call, callee: Int, edit work: Worklist<2>) -> Mask {
  number = @effects.number_of(callee)
  (effect, moved) = (@effects.table.all[number], @effects.table.outlines[number].moved)
  exit = effect.exit
  if not effect.returns {
    @live.clear()
    return 0
  }

  var used = Places { mask: @live.mask & register_bits }, altered = Places { mask: call.altered }
  var sources = used.mask & u64(call.kept)
  each_bit(used.mask & u64(moved), register => sources |= exit.registers[register].sources())
  if call.top is some(top) {
    // A slot that the routine restores may be a result of one of its own callees.
    Places { mask: effect.written_slots }.each_slot(offset => {
      if @live.has_slot(Int(top) + offset) { used = used.union(Places.of(:slot(offset))) }
    })

    for slot in exit.slots {
      if not @live.remove_slot(top + slot.offset) { continue }
      place = Places.of(:slot(slot.offset))
      used = used.union(place)
      if not slot.value.seems_original(:slot(slot.offset)) { altered = altered.union(place) }
      sources |= slot.value.sources()
    }
  }

  @demand(callee, used, altered, call.at, edit work)
  sources
}

// `altered` has the places that the callee may change.
inline fn Search.demand(
  edit self,
  callee: Int,
  used: Places,
  altered: Places,
  at: Position,
  edit work: Worklist<2>,
) {
  before = @demands.get(callee)
  new = used.without(before)
  if new.is_empty() { return }
  @demands.set(callee, before.union(new))
  work.add(@rank[callee])
  places = new.intersection(altered)
  if not places.is_empty() {
    @uses.add(callee, Use { places, at: address_at(at, @entry) })
  }
}
