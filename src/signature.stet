// Builds one routine's signature from what the passes have settled.
import ./analysis { Analysis }
import ./arguments { Passing }
import ./code { address_at }
import ./fate { Exit, Fate }
import ./frame_helpers { HelperSave }
import ./notes { Note, preserves_only_originals }
import ./places { Mask, Places, each_bit, has_bit }
import ./rows { Rows }
import ./state { State }
import ./trace { Gap }

// Why a place is an argument, or may be one. `at` is the address of an instruction.
pub type Reason =
  | used(at: u32)
  | passed(at: u32, callee: u32)
  | reachable(at: u32)
  | stored_blindly(at: u32)
  | copied(to: u8, at: u32)  // `to` is a position among Places.

// The reason to give for a load or a store that may be part of a save.
inline fn reason_for_access(at: u32, is_store: Bool) -> Reason {
  if is_store { :stored_blindly(at) } else { :reachable(at) }
}

pub data Signature {
  address: u32 = 0,
  has_caller: Bool = false,  // other than itself
  arguments: Rows<Reason> = Rows(),
  may_take: Rows<Reason> = Rows(),
  uses: Rows<u32> = Rows(),          // the places that callers use, with a call after which they do
  certain_uses: Places = Places {},  // those of them that are certainly used
  exit: Exit? = none,                // none if it never returns
  exit_addresses: List<u32> = [],

  // If it returns: every register but sp, and each slot above sp that it has something to do with.
  fates: Rows<Fate> = Rows(),

  gaps: List<(Gap, u32)> = [],
  first_invalid: u32? = none,
  lowest_given: u32? = none,  // of the instructions with given targets that it rests on
}

pub fn Signature.new() -> Signature { Signature {} }

// Whether each of these places is more than saved and restored.
spec fn excuses(analysis: Analysis, id: Int, places: Mask, uses: Places) -> Bool {
  only_saved =
    analysis.summaries.of(id).walked.only_saved() & ~analysis.arguments.needs.get(id).mask
  every bit in 0..64 {
    if has_bit(places, bit) and has_bit(only_saved, bit) {
      has_used_copy(analysis.summaries.notes_of(id), uses, bit)
    }
  }
}

spec fn excuses_may_take(analysis: Analysis, id: Int, places: Mask, uses: Places) -> Bool {
  unexplained = places
    & analysis.summaries.of(id).walked.only_saved()
    & ~analysis.arguments.may_take.at(id, 0).mask
  every bit in 0..64 {
    if has_bit(unexplained, bit) {
      has_used_copy(analysis.summaries.notes_of(id), uses, bit)
        or is_saved_by_helper(analysis, id, bit)
    }
  }
}

spec fn excuses_new_may_take(
  analysis: Analysis,
  id: Int,
  before: Signature,
  after: Signature,
) -> Bool {
  new = after.may_take.places.mask & ~before.may_take.places.mask
  excuses_may_take(analysis, id, new, after.uses.places)
}

spec fn is_saved_by_helper(analysis: Analysis, id: Int, bit: Int) -> Bool {
  analysis.helper_saves.get(id) is some(saves)
    and any save in saves { has_bit(save.registers, bit) }
}

spec fn has_used_copy(notes: [Note], uses: Places, bit: Int) -> Bool {
  any note in notes {
    note is :copied(sources, to, _)
      and has_bit(sources, bit)
      and not uses.intersection(Places.at_position(to)).is_empty()
  }
}

// Replaces all that's in `found`, whose lists are used again.
pub simd fn describe(analysis: Analysis, id: Int, edit found: Signature) {
  // A place is called preserved only if the walk's exit has its own value there, with no doubt.
  claim preserves_only_originals(found.fates, analysis.summaries.of(id).walked.exit)

  // A place that's saved and restored, and that the routine doesn't use, isn't an argument unless a
  // callee needs it, or a caller certainly uses a copy of it. It's one that the routine "may take"
  // only if a caller may use a copy, the pass over arguments finds that a callee may need it, or a
  // helper saves it.
  claim excuses(analysis, id, found.arguments.places.mask, found.certain_uses)
  claim excuses_may_take(analysis, id, found.may_take.places.mask, found.uses.places)

  analysis.summaries.prefetch_notes(min(id + 1, analysis.addresses.size - 1))
  (own, entry, needed) =
    (analysis.summaries.of(id), analysis.addresses[id], analysis.arguments.needs.get(id).mask)
  found.clear()
  (found.address, found.exit, found.has_caller) = (entry, own.exit, analysis.has_caller[id])
  found.lowest_given = analysis.lowest_given[id]
  analysis.uses.each(id, use => found.uses.add(use.places, use.at))
  analysis.certain_uses.each(id, use => found.certain_uses = found.certain_uses.union(use.places))
  analysis.arguments.passings.each(id, passing => {
    cite(
      analysis,
      id,
      passing,
      (mask, reason) => found.arguments.add(Places { mask: mask & needed }, reason),
    )
  })

  for note in analysis.summaries.notes_of(id) {
    match note {
      :used(mask, at) => found.arguments.add(Places { mask }, :used(address_at(at, entry)))
      :reachable(mask, at) =>
        found.arguments.add(Places { mask }, :reachable(address_at(at, entry)))
      :may_take(_, _, _) => {}
      :passed_on(mask, to, at) =>
        found.arguments.add(Places { mask }, :copied(to, address_at(at, entry)))
      :copied(sources, to, at) => {
        // A copy that may be left over from a save counts only if a caller certainly uses it.
        is_used = not found.certain_uses.intersection(Places.at_position(to)).is_empty()
        mask = if is_used { sources } else { sources & own.not_saves }
        found.arguments.add(Places { mask }, :copied(to, address_at(at, entry)))
      }
      :fate(mask, fate) =>
        found.add_fate(Places { mask: mask & (own.shown | needed) }, located(fate, entry), own.kept)
      :pushed(offset, at) =>
        found.add_fate(Places.of(:slot(offset)), :destroyed(address_at(at, entry)), 0)
      :exit(at) => found.exit_addresses.push(address_at(at, entry))
      :gap(gap, at) => found.gaps.push((gap, address_at(at, entry)))
      :invalid(at) => found.first_invalid = address_at(at, entry)
    }
  }

  // Some of these depend on the arguments, the fates and the warnings, so they come last. A place
  // keeps the first reason that it's given.
  add_may_take_for_itself(analysis, id, edit found)
  add_may_take_for_callees(analysis, id, edit found)
  add_may_take_for_callers(analysis, id, edit found)
  add_may_take_for_helpers(analysis, id, edit found)

  found.arguments.sort()
  found.may_take.sort()
  found.fates.sort()
}

// Visits the places with the reasons to give for them. Where several of an instruction's targets
// take a place, the lowest is named, though another may have been found first.
inline fn cite(analysis: Analysis, id: Int, passing: Passing, visit: fn(Mask, Reason)) {
  (at, callees) = (address_at(passing.at, analysis.addresses[id]), analysis.calls.successors(id))
  if not analysis.with_targets.has(at) {
    return visit(passing.places, :passed(at, analysis.addresses[callees[passing.call]]))
  }

  each_bit(passing.places, bit => {
    place = u64(1) << bit
    call = first_call_to_take(analysis, id, Passing { ..passing, places: place })
    visit(place, :passed(at, analysis.addresses[callees[call]]))
  })
}

// An instruction's calls are numbered in order of their targets.
fn first_call_to_take(analysis: Analysis, id: Int, passing: Passing) -> u32 {
  var call = passing.call
  for handoff in analysis.summaries.handoffs_of(id) {
    if handoff.at != passing.at { continue }
    needs = analysis.arguments.needs.get(analysis.calls.successors(id)[handoff.call]).mask
    if handoff.sources & passing.places != 0 and handoff.is_taken_from(needs) {
      call = min(call, handoff.call)
    }
  }

  call
}

// Adds what the routine stores where it can't be told from a save.
inline fn add_may_take_for_itself(analysis: Analysis, id: Int, edit found: Signature) {
  claim excuses_new_may_take(analysis, id, old found, found)

  if not analysis.summaries.of(id).has_may_take_notes { return }

  needed = analysis.arguments.needs.get(id).mask
  for note in analysis.summaries.notes_of(id) {
    :may_take(places, is_store, at) = note else continue
    reason = reason_for_access(address_at(at, found.address), is_store)
    found.may_take.add(Places { mask: places & ~needed }, reason)
  }
}

// Adds the saves that a callee may read.
inline fn add_may_take_for_callees(analysis: Analysis, id: Int, edit found: Signature) {
  claim excuses_new_may_take(analysis, id, old found, found)

  (needs, may_take) = (analysis.arguments.needs, analysis.arguments.may_take)
  saves = may_take.get(id).mask & analysis.summaries.of(id).restored
  if saves == 0 { return }

  for handoff in analysis.summaries.handoffs_of(id) {
    invariant found.may_take.places.mask & ~(old found).may_take.places.mask & ~saves == 0

    callee = analysis.calls.successors(id)[handoff.call]
    if not handoff.is_among(needs.get(callee).mask) { continue }
    if handoff.is_by_address {
      found.add_may_take(handoff.sources & saves, :reachable(address_at(handoff.at, found.address)))
    } else if found.gaps.is_empty() and handoff.is_among(may_take.get(callee).mask) {
      new = handoff.sources & saves & ~(found.arguments.places.mask | found.may_take.places.mask)
      passing = Passing { places: new, at: handoff.at, call: handoff.call }
      cite(analysis, id, passing, (mask, reason) => found.add_may_take(mask & saves, reason))
    }
  }
}

// Adds the places that are arguments only if a caller really reads a copy, as one may.
inline fn add_may_take_for_callers(analysis: Analysis, id: Int, edit found: Signature) {
  claim excuses_new_may_take(analysis, id, old found, found)

  if not found.gaps.is_empty() or found.certain_uses == found.uses.places { return }

  for note in analysis.summaries.notes_of(id) {
    :copied(sources, to, at) = note else continue
    if found.uses.places.intersection(Places.at_position(to)).is_empty() { continue }
    found.add_may_take(sources, :copied(to, address_at(at, found.address)))
  }
}

// Adds the registers that helpers seem to save or restore, but that aren't shown to be preserved.
inline fn add_may_take_for_helpers(analysis: Analysis, id: Int, edit found: Signature) {
  claim excuses_new_may_take(analysis, id, old found, found)

  if analysis.helper_saves.is_empty() { return }  // Most images have none, and this needs no hash.

  saves = analysis.helper_saves.get(id) else return
  var preserved: Mask = 0
  for row in found.fates.list {
    if row.evidence.is_preserved() { preserved |= row.places.mask }
  }

  for HelperSave { at, is_store, registers } in saves {
    found.add_may_take(registers & ~preserved, reason_for_access(at, is_store))
  }
}

inline fn Signature.add_may_take(edit self, places: Mask, reason: Reason) {
  @may_take.add(Places { mask: places }.without(@arguments.places), reason)
}

inline fn Signature.clear(edit self) {
  @arguments.clear()
  @may_take.clear()
  @uses.clear()
  @certain_uses = Places {}
  @exit_addresses.clear()
  @fates.clear()
  @gaps.clear()
  @first_invalid = none
}

// Turns positions into addresses.
inline fn located(fate: Fate, entry: u32) -> Fate {
  claim result.is_preserved() == fate.is_preserved()

  match fate {
    :restored(saved_at, restored_at) =>
      :restored(address_at(saved_at, entry), address_at(restored_at, entry))
    :unsure(some(at)) => :unsure(address_at(at, entry))
    :destroyed(set_at) => :destroyed(address_at(set_at, entry))
    :untouched | :unsure(none) | :returned(_, _, _) => fate
  }
}

// A changed place is a result if a caller uses it. `kept` has those that some path doesn't change.
inline fn Signature.add_fate(edit self, places: Places, fate: Fate, kept: Mask) {
  claim every exit: State {
    if preserves_only_originals(old @fates, exit)
        and (not fate.is_preserved() or (places.pushed == 0 and exit.has_originals(places.mask))) {
      preserves_only_originals(@fates, exit)
    }
  }

  if fate is :destroyed(set_at) {
    for use in @uses.list {
      invariant every exit: State {
        if preserves_only_originals(old @fates, exit) { preserves_only_originals(@fates, exit) }
      }

      used = places.intersection(use.places)
      @fates.add(used.intersection(Places { mask: kept }), :returned(set_at, use.evidence, true))
      @fates.add(used, :returned(set_at, use.evidence, false))
    }
  }

  @fates.add(places, fate)
}

pub inline fn Signature.results(self) -> Places {
  var places = Places {}
  for row in @fates.list {
    if row.evidence is :returned(_, _, _) { places = places.union(row.places) }
  }

  places
}
