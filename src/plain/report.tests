// This folder is the plain version: a slow, simple program with every rule of the real one, which
// has to print the same report. When a rule changes, change both. It's there to check the real one,
// so it shares only the decoder and some types with it.
import ./arguments { Reason }
import /src/function_list { Entry, Listing }
import ./places { Place, named_slots }
import /src/processor { address_text }
import ./signature { Exit, Fate, Signature, StackChange, find_signatures }
import ./trace { Gap }

fn in_order(entries: [Entry]) -> List<Entry> {
  var sorted = entries.sorted()
  sorted.dedup()
  sorted
}

pub fn report(image: [u32], listing: Listing) -> Text {
  entries = in_order(listing.entries)
  var text = "", next = 0
  for found in find_signatures(image, entries.map(entry => entry.address), listing.ranges) {
    first = next
    while next < entries.size and entries[next].address == found.address { next += 1 }
    if not text.is_empty() { text.push('\n') }
    add_signature(edit text, found, entries[first..next])
  }

  text
}

// `entries` are those for this routine's address.
fn add_signature(edit text: Text, found: Signature, entries: [Entry]) {
  names = entries.map(entry => entry.name).filter(name => not name.is_empty())
  name = if names.is_empty() { "sub_{found.address.hex(5)}" } else { names.join(" / ") }
  taken = found.arguments.map(((place, _)) => place.name()).join(", ")
  given = found.results().map(place => place.name()).join(", ")
  text.add("{address_text(found.address)} {name}({taken})")
  text.add(if given.is_empty() { "\n" } else { " -> {given}\n" })
  for reason, rows in found.arguments.group_by(((_, reason)) => reason) {
    add_row(edit text, "takes", rows.map(((place, _)) => place), reason_text(reason))
  }

  for reason, rows in found.may_take.group_by(((_, reason)) => reason) {
    add_row(edit text, "may take", rows.map(((place, _)) => place), reason_text(reason))
  }

  if found.exit is some(exit) {
    add_exit(edit text, exit)
  } else {
    add_line(edit text, "exits", "never")
  }

  for (gap, at) in found.gaps {
    add_line(edit text, "warning", "may take more: {address_text(at)} {gap_text(gap)}")
  }

  if found.first_invalid is some(at) {
    add_line(edit text, "warning", "{address_text(at)} isn't an instruction")
  }

  if not found.has_caller
      and found.exit is some(exit)
      and exit.fates.any(((_, fate)) => fate is :destroyed(_)) {
    add_line(edit text, "note", "no caller was found, so what it destroys may be a result")
  }

  if entries.is_empty() {
    add_line(edit text, "note", "it's called, but isn't in the list")
  }

  if found.lowest_given is some(at) {
    add_line(edit text, "note", "rests on the targets given for {address_text(at)}")
  }
}

fn add_exit(edit text: Text, exit: Exit) {
  for label in Label.all {
    rows = exit.fates.filter(((_, fate)) => label_of(fate) == label)
    for fate, places in rows.group_by(((_, fate)) => fate) {
      add_row(edit text, label.name, places.map(((place, _)) => place), fate_text(fate))
    }
  }

  addresses = exit.addresses.map(at => address_text(at)).join(" ")
  add_line(edit text, "exits", "at {addresses}{stack_text(exit.stack_change)}")
  if exit.may_overwrite_caller {
    add_line(edit text, "warning", "may overwrite its caller's stack")
  }
}

type Label = returns | preserves | unsure | destroys

table label_of(fate: Fate) -> Label {
  :untouched or :restored(_, _) => :preserves
  :returned(_, _, _)            => :returns
  :unsure(_)                    => :unsure
  :destroyed(_)                 => :destroys
}

fn reason_text(reason: Reason) -> Text {
  match reason {
    :used(at) => "used at {address_text(at)}"
    :passed(at, callee) => "passed to {address_text(callee)} at {address_text(at)}"
    :reachable(at) => "on the stack, where a pointer may read it at {address_text(at)}"
    :stored_blindly(at) => "stored, perhaps on the stack, at {address_text(at)}"
    :copied(to, at) => "copied to {to.name()}, which is set at {address_text(at)}"
  }
}

fn fate_text(fate: Fate) -> Text {
  match fate {
    :untouched => "unchanged at every exit"
    :restored(saved_at, restored_at) =>
      "saved at {address_text(saved_at)}, restored at {address_text(restored_at)}"
    :unsure(some(at)) => "kept, unless {address_text(at)} overwrites it"
    :unsure(none) => "kept, unless it's overwritten unseen"
    :returned(set_at, call_at, is_sometimes_unchanged) => {
      paths = if is_sometimes_unchanged { " on some paths" } else { "" }
      "set at {address_text(set_at)}{paths}, used after the call at {address_text(call_at)}"
    }
    :destroyed(set_at) => "set at {address_text(set_at)}"
  }
}

fn stack_text(change: StackChange) -> Text {
  match change {
    :exactly(words) => ", with sp {movement_text(words)}"
    :probably(words) => ", with sp probably {movement_text(words)}"
    :unknown => ", with sp unknown"
  }
}

fn movement_text(words: Int) -> Text {
  if words == 0 { return "unchanged" }
  "{words.abs().with_noun("word", "words")} {if words > 0 { "higher" } else { "lower" }}"
}

fn gap_text(gap: Gap) -> Text {
  match gap {
    :unknown_call => "calls unknown code"
    :unknown_jump => "jumps to unknown code"
    :partial_callee => "calls a routine that may take more"
    :lost_stack => "is where sp becomes unknown"
    :far_slot => "reaches past the {named_slots} stack words that are followed between routines"
    :below_sp => "uses a word below sp"
    :pointer_read => "may read its caller's stack through a pointer"
    :stray_pointer => "may read any of the stack through a pointer"
  }
}

fn add_line(edit text: Text, label: Str, rest: Str) { text.add("  {label.pad_end(9)}  {rest}\n") }

fn add_row(edit text: Text, label: Str, places: [Place], evidence: Str) {
  add_line(edit text, label, "{places_text(places).pad_end(12)}  {evidence}")
}

// Three or more registers in a row are written as a range, such as r4-r7.
fn places_text(places: [Place]) -> Text {
  var parts = List<Text>(), first = 0
  while first < places.size {
    var last = first
    while places[last] is :register(number) and places.get(last + 1) == :register(number + 1) {
      last += 1
    }

    if last - first < 2 { last = first }
    name = places[first].name()
    parts.push(if last == first { name } else { "{name}-{places[last].name()}" })
    first = last + 1
  }

  parts.join(" ")
}
