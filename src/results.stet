// Settles which of the values that a routine leaves are used by its callers. It follows each
// caller's plan, keeping the set of places whose values are still to be used.
import parallel
import ./code { Position, address_at }
import ./effects { Effects }
import ./places { Mask, PlaceSet, Places, each_bit, register_bits }
import ./plan { Call, Step }
import ./processor { sp }
import ./schedule { Schedule }
import ./summary { Summaries }
import ./worklist { Worklist }

// What's kept together for each routine, since a call needs it all.
type Demand {
  needs: Mask,

  // The places that callers use after it returns, whether or not it changes them.
  places: Places = Places {},

  last_use: u32 = no_use,
  address: u32,
}

// The first call after which the values that a routine puts in these places were found to be used.
type Use { places: Places, at: u32, previous: u32 }

const no_use = u32.max_value()

// `demands` is by rank, and `rank` is by id.
pub type Results { demands: List<Demand>, rank: List<u32>, uses: List<Use> = [] }

// Visits the routine's results, with the address of a call after which they're used.
pub inline fn Results.each_use(self, id: Int, visit: fn(Places, u32)) {
  var index = @demands[@rank[id]].last_use
  while index != no_use {
    visit(@uses[index].places, @uses[index].at)
    index = @uses[index].previous
  }
}

// `schedule` has callers first, and `needs` and `addresses` are by id.
pub fn settle(
  schedule: Schedule,
  addresses: [u32],
  needs: [Mask],
  summaries: Summaries,
  effects: Effects,
) -> Results {
  demands = parallel.map(schedule.order, id => Demand { needs: needs[id], address: addresses[id] })
  var search = Search { results: Results { demands, rank: schedule.rank }, schedule, effects }
  schedule.settle((rank, edit work) => {
    callees = schedule.callees_of(rank)
    if not callees.is_empty() {
      search.visit(rank, summaries.plan_of(schedule.order[rank]), callees, edit work)
    }
  })

  take search.results
}

type Search {
  results: Results,
  schedule: read Schedule,
  effects: read Effects,

  // The rest is about the routine that's being visited.
  entry: u32 = 0,
  due: Worklist = Worklist(),
  blocks: List<Block> = [],
  live: PlaceSet = PlaceSet(),
}

type Block { first_step: Int = 1, live_after: PlaceSet = PlaceSet() }

simd fn Search.visit(edit self, rank: Int, steps: [Step], callees: [u32], edit work: Worklist) {
  :blocks(count) = steps[0] else panic("a plan begins with its number of blocks")
  while @blocks.size <= count { @blocks.push(Block {}) }
  for edit block in @blocks[..count] { block.live_after.clear() }
  @entry = @results.demands[rank].address
  @due.reset_to_all(count)
  while @due.next() is some(block) {
    @live.clear()
    @live.add_all(@blocks[block].live_after)
    var next = @blocks[block].first_step
    loop {
      next += 1
      match steps[next - 1] {
        :transfer(transfer) => @live.mask = transfer.apply(@live.mask)
        :call(call) => @call_back(call, callees[call.index], edit work)
        :flow(earlier, is_last) => {
          @due.add_if(@blocks[earlier].live_after.add_all(@live), earlier)
          if is_last { break }
        }
        :leave => {
          demanded = @results.demands[rank].places
          @live.add_inputs(demanded.mask, 0)
          Places { pushed: demanded.pushed }.each_slot(offset => @live.add_slot(offset))
        }
        :stop => break
        :load_far(to, offset) => if @live.remove_register(to) or to == sp { @live.add_slot(offset) }
        :store_far(from, offset) => if @live.remove_slot(offset) {
          @live.mask |= u64(1) << Int(from)
        }
        :read_far(offset) => @live.add_slot(offset)
        :drop_below(top) => @live.remove_slots_below(top)
        :blocks(_) => panic("a block ends before the next plan")
      }
    }

    // The first sweep takes every block in order, so this is known in time.
    @blocks[block + 1].first_step = next
  }
}

inline fn Search.call_back(edit self, call: Call, callee: Int, edit work: Worklist) {
  var inputs = @results.demands[callee].needs
  if call.is_simple {
    registers = @live.mask & register_bits
    @demand(callee, Places { mask: registers }, Places { mask: call.altered }, call.at, edit work)
    inputs |= registers & u64(call.kept)
  } else {
    inputs |= @use_outputs(call, callee, edit work)
  }

  @live.mask &= ~register_bits
  @live.add_inputs(inputs, call.top.map(top => Int(top)))
}

// Notes which of the callee's places are used, and returns those that it may have copied to them.
simd fn Search.use_outputs(edit self, call: Call, callee: Int, edit work: Worklist) -> Mask {
  effect = @effects.all[@effects.number_of(@schedule.order[callee])]
  exit = effect.exit else {
    @live.clear()
    return 0
  }

  var used = Places { mask: @live.mask & register_bits }, altered = Places { mask: call.altered }
  var sources = used.mask & u64(call.kept)
  each_bit(used.mask & u64(effect.moved), number => sources |= exit.registers[number].sources())
  if call.top is some(top) {
    // A slot that the routine restores may be a result of one of its own callees.
    Places { mask: effect.written_slots }.each_slot(offset => {
      if @live.has_slot(Int(top) + offset) { used = used.union(Places.of(:slot(offset))) }
    })

    for slot in exit.slots {
      if not @live.remove_slot(top + slot.offset) { continue }
      place = Places.of(:slot(slot.offset))
      used = used.union(place)
      if not slot.value.seems_original(:slot(slot.offset)) { altered = altered.union(place) }
      sources |= slot.value.sources()
    }
  }

  @demand(callee, used, altered, call.at, edit work)
  sources
}

// `altered` has the places that the callee may change.
inline fn Search.demand(
  edit self,
  callee: Int,
  used: Places,
  altered: Places,
  at: Position,
  edit work: Worklist,
) {
  edit demand = @results.demands[callee]
  new = used.without(demand.places)
  demand.places = demand.places.union(new)
  work.add_if(not new.is_empty(), callee)
  places = new.intersection(altered)
  if places.is_empty() { return }
  @results.uses.push(Use { places, at: address_at(at, @entry), previous: demand.last_use })
  demand.last_use = u32(@results.uses.size - 1)
}
