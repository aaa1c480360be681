// Settles which of the values that a routine leaves are used by its callers. It follows each
// caller's plan, keeping the set of places whose values are still to be used.
import graph { Graph }
import ./arguments { Arguments }
import ./code { Position, address_at }
import ./journal { Journal }
import ./places { Mask, PlaceSet, Places, register_bits }
import ./places_table { PlacesTable }
import ./plan { Call, SlotOutput, Step }
import ./processor { sp }
import ./schedule { Ranking }
import ./summary { Summaries }
import ./worklist { Lookahead, Worklist }

// `at` is the address of the first call after which the values that a routine puts in these places
// were found to be used.
pub data Use { places: Places, at: u32 }

// `ranking` has callers first, and all else is by id. A read through a pointer, and a store that
// may be a save, are uses only if `counts_uncertain`.
pub simd fn settle(
  calls: Graph,
  ranking: Ranking,
  addresses: [u32],
  arguments: Arguments,
  summaries: Summaries,
  counts_uncertain: Bool,
) -> Journal<Use> {
  count = addresses.size
  var search = Search {
    calls,
    ranking,
    summaries,
    counts_uncertain,
    table: PlacesTable(count),
    uses: Journal(count),
  }

  for id in 0..count {
    inputs = if counts_uncertain {
      arguments.needs.get(id).union(arguments.may_take.get(id))
    } else {
      arguments.certain_needs.get(id)
    }

    search.table.set(id, needed, inputs)
  }

  var lookahead = Lookahead()
  ranking.settle((rank, edit work) => {
    lookahead.advance(rank, work, ranks => search.prefetch(ranks))
    id = ranking.order[rank]
    callees = calls.successors(id)
    if callees.is_empty() { return }
    search.entry = addresses[id]
    search.visit(id, summaries.plan_of(id), callees, edit work)
  })

  take search.uses
}

type Search {
  calls: read Graph,
  ranking: read Ranking,
  summaries: read Summaries,
  counts_uncertain: Bool,
  table: PlacesTable<2>,
  uses: Journal<Use>,

  // The rest is about the routine that's being visited.
  entry: u32 = 0,
  due: Worklist<1> = Worklist(),
  blocks: List<Block> = [],
  live: PlaceSet = PlaceSet(),
  outputs: Outputs = Outputs {},
}

// The table's columns: what a routine needs, and the places that callers use after it returns,
// whether or not it changes them.
const needed = 0
const demanded = 1

inline fn Search.prefetch(self, ranks: [u32]) {
  order = @ranking.order
  for rank in ranks { @summaries.prefetch(order[rank]) }
  for rank in ranks { @calls.successors(order[rank]).prefetch(0) }
  for rank in ranks {
    for callee in @calls.successors(order[rank]) {
      @table.prefetch(callee)
      @ranking.rank.prefetch(callee)
    }

    // A cache line holds two steps at the least.
    steps = @summaries.plan_of(order[rank])
    for index in 0..min(steps.size, 64) by 2 { steps.prefetch(index) }
  }
}

type Block { first_step: Int = 1, live_after: PlaceSet = PlaceSet() }

inline fn Search.visit(edit self, id: Int, steps: [Step], callees: [u32], edit work: Worklist<2>) {
  :blocks(count) = steps[0] else panic("a plan begins with its number of blocks")
  while @blocks.size <= count { @blocks.push(Block {}) }
  for edit block in @blocks[..count] { block.live_after.clear() }
  @due.reset_to_all(count)
  while @due.next() is some(block) {
    @live.clear()
    @live.add_all(@blocks[block].live_after)
    var next = @blocks[block].first_step
    loop {
      next += 1
      match steps[next - 1] {
        :transfer(transfer) => @live.mask = transfer.apply(@live.mask)
        :perhaps_use(places) => if @counts_uncertain { @live.mask |= places }
        :call(call) => @call_back(call, callees[call.index], edit work)
        :register_output(register, sources) => @outputs.sources |= if (@live.mask >> Int(register))
              & 1
            != 0 {
          sources
        } else {
          0
        }
        :written_slots(slots, top) => @note_written_slots(slots, top)
        :slot_output(output) => @note_slot_output(output)
        :no_return => @live.clear()
        :flow(earlier, is_last) => {
          @due.add_if(@blocks[earlier].live_after.add_all(@live), earlier)
          if is_last { break }
        }
        :leave => {
          places = @table.get(id, demanded)
          @live.add_inputs(places.mask, 0)
          Places { pushed: places.pushed }.each_slot(offset => @live.add_slot(offset))
        }
        :stop => break
        :load_far(to, offset) => if @live.remove_register(to) or to == sp { @live.add_slot(offset) }
        :store_far(from, offset) => if @live.remove_slot(offset) {
          @live.mask |= u64(1) << Int(from)
        }
        :read_far(offset) => if @counts_uncertain { @live.add_slot(offset) }
        :drop_below(top) => @live.remove_slots_below(top)
        :blocks(_) => panic("a block ends before the next plan")
      }
    }

    // The first sweep takes every block in order, so this is known in time.
    @blocks[block + 1].first_step = next
  }
}

// What's been found to be used of the next call's outputs, besides its registers.
type Outputs {
  slots: Places = Places {},
  altered_slots: Places = Places {},  // those that the callee may change
  sources: Mask = 0,                  // the callee's places that it may have copied to them
}

fn Search.note_written_slots(edit self, slots: Mask, top: Int) {
  Places { mask: slots }.each_slot(offset => {
    if @live.has_slot(top + offset) {
      @outputs.slots = @outputs.slots.union(Places.of(:slot(offset)))
    }
  })
}

fn Search.note_slot_output(edit self, output: SlotOutput) {
  if not @live.remove_slot(Int(output.top) + output.offset) { return }
  place = Places.of(:slot(output.offset))
  @outputs.slots = @outputs.slots.union(place)
  if output.is_altered { @outputs.altered_slots = @outputs.altered_slots.union(place) }
  @outputs.sources |= output.sources
}

inline fn Search.call_back(edit self, call: Call, callee: Int, edit work: Worklist<2>) {
  outputs = replace(edit @outputs, Outputs {})
  registers = @live.mask & register_bits
  before = @table.get(callee, demanded)
  new = outputs.slots.union(Places { mask: registers }).without(before)
  if not new.is_empty() {
    @table.set(callee, demanded, before.union(new))
    work.add(@ranking.rank[callee])
    places = new.intersection(outputs.altered_slots.union(Places { mask: call.altered }))
    if not places.is_empty() {
      @uses.add(callee, Use { places, at: address_at(call.at, @entry) })
    }
  }

  @live.mask &= ~register_bits
  inputs = @table.get(callee, needed).mask | (registers & u64(call.kept)) | outputs.sources
  @live.add_inputs(inputs, call.top.map(top => Int(top)))
}
