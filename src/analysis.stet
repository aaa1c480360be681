// Runs the passes, which settle all that the signatures are made from.
import graph { Graph }
import parallel
import ./address_set { AddressSet }
import ./arguments { Arguments }
import ./effects { Effects }
import ./flow { FlowMap }
import ./frame_helpers { Findings, Helped, HelperSave, find_worked_on }
import ./journal { Journal }
import ./processor { Address }
import ./results { Use }
import ./routines { Routines, find_routines }
import ./schedule { Callers, Ranking, Schedule }
import ./summary { Summaries, summarize }

// What's been settled about the listed routines and all that they call, in order of address.
pub type Analysis {
  pub readonly addresses: List<u32>,
  pub readonly calls: Graph,
  pub readonly has_caller: List<Bool>,
  pub readonly with_targets: AddressSet,
  pub readonly lowest_given: List<u32?>,
  pub readonly summaries: Summaries,
  pub readonly arguments: Arguments,
  pub readonly uses: Journal<Use>,
  pub readonly certain_uses: Journal<Use>,
  pub readonly helper_saves: Map<Int, List<HelperSave>>,  // by id
}

pub fn Analysis.new(take flows: FlowMap, listed: [Address]) -> Analysis {
  var routines = find_routines(flows, listed)
  (needs, helped) = settle_needs_and_find_helped(routines)
  if helped.is_empty() { return settle_results(routines, needs, helped) }

  routines.replace_code(
    helped.map(one => one.id),
    index => helped[index].spliced.code(),
    index => helped[index].spliced.callees,
  )

  // The first answer is freed, so that the second can have its memory.
  _ = take needs
  spliced_needs = settle_needs(routines)
  settle_results(routines, spliced_needs, helped)
}

// What each routine leaves in each place, and the order in which that was settled.
type FirstPass { schedule: Schedule, callers: Callers, effects: Effects, summaries: Summaries }

fn FirstPass.new(routines: Routines) -> FirstPass {
  schedule = Schedule(routines.calls)
  callers = Callers(schedule)
  settled = effects.settle(routines, schedule, callers)
  summaries = summarize(routines, settled)
  FirstPass { schedule, callers, effects: settled, summaries }
}

// The arguments, and what the last pass needs of the call graph, which other cores find meanwhile.
type SecondPass { arguments: Arguments, callers_first: Ranking, has_caller: List<Bool> }

fn SecondPass.new(routines: Routines, first: FirstPass) -> SecondPass {
  (needed, (callers_first, has_caller)) = parallel.both_complete(
    () => arguments.settle(first.schedule, first.callers, first.summaries),
    () => (Ranking.callers_first(routines.calls), find_called(routines.calls)),
  )

  SecondPass { arguments: needed, callers_first, has_caller }
}

// What's kept of the first two passes.
type Needs { summaries: Summaries, second: SecondPass }

fn settle_needs(routines: Routines) -> Needs {
  first = FirstPass(routines)
  Needs { second: SecondPass(routines, first), summaries: take first.summaries }
}

// Also returns the routines whose helpers save or restore through a pointer to their frame.
fn settle_needs_and_find_helped(routines: Routines) -> (Needs, List<Helped>) {
  first = FirstPass(routines)
  if not first.summaries.any_shares_frame() {
    return (Needs { second: SecondPass(routines, first), summaries: take first.summaries }, [])
  }

  (second, worked_on) = parallel.both_complete(
    () => SecondPass(routines, first),
    () => find_worked_on(first.schedule, first.callers, first.summaries),
  )

  helped = Findings {
    routines,
    effects: first.effects,
    summaries: first.summaries,
    arguments: second.arguments,
    worked_on,
  }.find_helped()

  (Needs { second, summaries: take first.summaries }, helped)
}

fn settle_results(take routines: Routines, take needs: Needs, helped: [Helped]) -> Analysis {
  Needs { summaries, second } = take needs
  SecondPass { arguments: needed, callers_first, has_caller } = take second
  (with_targets, lowest_given) = (routines.with_targets(), routines.lowest_given())
  (addresses, calls) = routines.into_addresses_and_calls()

  // An uncertain use is enough to make a result, but only a certain one makes an argument of the
  // register that a save's copy came from.
  (uses, certain_uses) = parallel.both_complete(
    () => results.settle(
      calls,
      callers_first,
      addresses,
      needed,
      summaries,
      counts_uncertain: true,
    ),
    () => results.settle(
      calls,
      callers_first,
      addresses,
      needed,
      summaries,
      counts_uncertain: false,
    ),
  )

  Analysis {
    addresses,
    calls,
    has_caller,
    with_targets,
    lowest_given,
    summaries,
    arguments: needed,
    uses,
    certain_uses,
    helper_saves: Map.of(helped, one => (one.id, one.saves)),
  }
}

// Marks each routine that some other one calls.
fn find_called(calls: Graph) -> List<Bool> {
  var is_called = List.filled(calls.node_count, false)
  for caller in 0..calls.node_count {
    for callee in calls.successors(caller) { is_called[callee] |= callee != caller }
  }

  is_called
}

// Brings what these routines' signatures will need into the cache.
pub fn Analysis.prefetch(self, first: Int, end: Int) {
  @arguments.passings.prefetch(first, end)
  @uses.prefetch(first, end)
  @certain_uses.prefetch(first, end)
  for callee in @calls.targets[@calls.first_edge(first)..@calls.first_edge(end)] {
    @addresses.prefetch(callee)
  }
}

pub fn Analysis.routine_count(self) -> Int { @addresses.size }
