// Writes down what a routine's last walk found, as the notes that its signature is made from.
import ./code { Position }
import ./effect { Effect }
import ./fate { Fate, fate_of }
import ./places { Mask, Place, Places, bits_of, place_bits }
import ./processor { sp }
import ./rows { Rows }
import ./saves { PassedOn, StackReads }
import ./state { State }
import ./trace { Gap, Trace }
import ./value { Value }

// Something that a signature may say. Those about arguments are in order of precedence.
pub type Note =
  | used(places: Mask, at: Position)
  | reachable(places: Mask, at: Position)

  // These may be left in another place, which is given by its position among Places.
  | copied(places: Mask, to: u8, at: Position)

  // So may these, which are restored too, by a copy that's certainly not a save.
  | passed_on(places: Mask, to: u8, at: Position)

  // These may be either saves or arguments. They're stored while sp is unknown if `is_store`, and
  // otherwise a load may read them.
  | may_take(places: Mask, is_store: Bool, at: Position)

  // What's changed is put down as destroyed, until a caller is found to use it.
  | fate(places: Mask, fate: Fate)
  | pushed(offset: i8, set_at: Position)
  | exit(at: Position)
  | gap(gap: Gap, at: Position)
  | invalid(at: Position)

pub spec data Walked { used: Mask, restored: Mask, passed_on: Mask, exit: State }

// The places whose values are put back, and that the routine itself neither uses nor passes on.
pub spec fn Walked.only_saved(self) -> Mask { @restored & ~@used & ~@passed_on }

// Whether it has what this walk found, whatever was then found to be passed on.
spec fn Walked.is_of(self, effect: Effect, trace: Trace) -> Bool {
  @used == trace.used.places and @restored == effect.restored and @exit == effect.exit
}

pub spec fn Note.is_true_to(self, walked: Walked) -> Bool {
  match self {
    :used(places, _) | :reachable(places, _) | :may_take(places, _, _) =>
      places & walked.only_saved() == 0
    :passed_on(places, _, _) => places & walked.only_saved() == 0
    :fate(places, fate) => not fate.is_preserved() or walked.exit.has_originals(places)
    else => true
  }
}

pub spec fn are_true_to(notes: [Note], first: Int, end: Int, walked: Walked) -> Bool {
  0 <= first and end <= notes.size and every index in first..end { notes[index].is_true_to(walked) }
}

pub spec fn walked(effect: Effect, trace: Trace, passed: PassedOn) -> Walked {
  Walked {
    used: trace.used.places,
    restored: effect.restored,
    passed_on: passed.read.clues.places | passed.certain_at_exit,
    exit: effect.exit,
  }
}

// Whether the notes are those from `before`, and then some that are true to the walk.
pub spec fn has_added(notes: [Note], before: [Note], walked: Walked) -> Bool {
  before.is_prefix_of(notes) and are_true_to(notes, before.size, notes.size, walked)
}

// `reads` leaves out the reads of saves, and `shown` has the places whose fates are always wanted.
// `fates` is only there so that its list can be used again.
pub inline fn add_notes(
  edit notes: List<Note>,
  effect: Effect,
  trace: Trace,
  passed: PassedOn,
  reads: StackReads,
  shown: Mask,
  edit fates: Rows<Fate>,
) {
  proved require reads.clues.places & effect.restored & ~passed.read.clues.places == 0
  claim has_added(notes, old notes, walked(effect, trace, passed))

  add_uses(edit notes, effect, trace)
  add_reads(edit notes, reads)
  prove has_added(notes, old notes, walked(effect, trace, passed))
  if effect.returns {
    add_all_copies(edit notes, effect, trace, passed)
    add_fates(edit notes, effect, trace, shown | effect.inputs, edit fates)
  }

  add_positions(edit notes, trace)
}

inline fn add_uses(edit notes: List<Note>, effect: Effect, trace: Trace) {
  claim every walked: Walked {
    if walked.is_of(effect, trace) { has_added(notes, old notes, walked) }
  }

  for (places, at) in trace.used.firsts { notes.push(:used(places, at)) }

  for (places, at) in trace.stored_blindly.firsts {
    notes.push(:may_take(places & ~effect.restored, is_store: true, at))
  }
}

inline fn add_reads(edit notes: List<Note>, reads: StackReads) {
  claim every walked: Walked {
    reads.clues.places & walked.only_saved() != 0 or has_added(notes, old notes, walked)
  }

  may_take = reads.may_take()
  for (places, at) in reads.clues.firsts {
    if places & ~may_take != 0 { notes.push(:reachable(places & ~may_take, at)) }
    if places & may_take != 0 {
      notes.push(:may_take(places & may_take, is_store: false, at))
    }
  }
}

inline fn add_all_copies(edit notes: List<Note>, effect: Effect, trace: Trace, passed: PassedOn) {
  claim has_added(notes, old notes, walked(effect, trace, passed))

  for number in 0..sp {
    invariant has_added(notes, old notes, walked(effect, trace, passed))

    (value, set_at) = (effect.exit.registers[number], trace.exit_set_at[number])
    add_copies(edit notes, :register(u8(number)), value, set_at, passed)
  }

  for slot in effect.exit.slots {
    invariant has_added(notes, old notes, walked(effect, trace, passed))

    add_copies(edit notes, :slot(slot.offset), slot.value, slot.set_at, passed)
  }
}

// Notes any other places whose values may be left in this one.
inline fn add_copies(
  edit notes: List<Note>,
  place: Place,
  value: Value,
  set_at: Position,
  passed: PassedOn,
) {
  claim every walked: Walked {
    passed.certain_at_exit & walked.only_saved() != 0 or has_added(notes, old notes, walked)
  }

  others = value.sources() & ~place.bit()
  if others != 0 {
    to = u8(Places.of(place).first_position())
    notes.push(:copied(others, to, set_at))
    real = others & passed.at_exit.get(place) & passed.certain_at_exit
    prove every saved: Mask { passed.certain_at_exit & saved != 0 or real & saved == 0 }
    if real != 0 { notes.push(:passed_on(real, to, set_at)) }
  }
}

// Adds the fates of the registers, of the words that are left pushed, and of those of the caller's
// slots among `places` that aren't popped.
inline fn add_fates(
  edit notes: List<Note>,
  effect: Effect,
  trace: Trace,
  places: Mask,
  edit fates: Rows<Fate>,
) {
  claim every walked: Walked {
    if walked.is_of(effect, trace) { has_added(notes, old notes, walked) }
  }

  fates.clear()
  exit = effect.exit
  top = exit.top()
  for bit in bits_of(places & place_bits) {
    invariant preserves_only_originals(fates, exit)

    place = Place.at_bit(bit)
    if place is :slot(offset) and (top is not some(lowest) or offset < lowest) { continue }
    set_at = match place {
      :register(number) => trace.exit_set_at[number]
      :slot(offset) => exit.slot(offset).set_at
    }

    fate = fate_of(place, exit.get(place), set_at, trace)
    prove not fate.is_preserved() or exit.has_originals(place.bit())
    fates.add(Places { mask: place.bit() }, fate)
  }

  for row in fates.list { notes.push(:fate(row.places.mask, row.evidence)) }
  for slot in exit.slots {
    if slot.offset < 0 and top is not none { notes.push(:pushed(i8(slot.offset), slot.set_at)) }
  }
}

// Whether each place that's called preserved holds its own value at the exit.
pub spec fn preserves_only_originals(fates: Rows<Fate>, exit: State) -> Bool {
  every row in fates.list {
    not row.evidence.is_preserved()
      or (row.places.pushed == 0 and exit.has_originals(row.places.mask))
  }
}

inline fn add_positions(edit notes: List<Note>, trace: Trace) {
  claim every walked: Walked { has_added(notes, old notes, walked) }

  for at in trace.returns { notes.push(:exit(at)) }
  for (gap, at) in trace.gaps { notes.push(:gap(gap, at)) }
  if trace.first_invalid is some(at) { notes.push(:invalid(at)) }
}
