// Turns an image and its list of functions into the text that's printed, a piece at a time.
import ./analysis { Analysis }
import ./fate { Exit, Fate, StackChange }
import ./flow { FlowMap }
import ./function_list { Entry }
import ./places { Places, named_slots }
import ./processor { address_text }
import ./signature { Reason, Signature, describe }
import ./trace { Gap }
import ./writing { add_address, add_column, add_list }

const signatures_per_piece = 256

pub type Report { analysis: Analysis, entries: List<Entry> }

pub fn Report.new(take flows: FlowMap, take entries: List<Entry>) -> Report {
  report_in_order(flows, function_list.in_order(entries))
}

fn report_in_order(take flows: FlowMap, take entries: List<Entry>) -> Report {
  Report { analysis: Analysis(flows, entries.map(entry => entry.address)), entries }
}

pub fn Report.piece_count(self) -> Int { @analysis.routine_count().ceil_div(signatures_per_piece) }

// One piece of the text by itself. To a proof, it's none if making it panics.
pub fn Report.piece(self, number: Int) -> List<u8>? {
  var out = List<u8>()
  @add_piece(number, edit out)
  out
}

// Replaces each list with a piece of the text, from piece `first` on. They're made on all cores.
pub fn Report.fill_pieces(self, first: Int, edit pieces: [List<u8>]) {
  claim every index in 0..pieces.size { @piece(first + index) == pieces[index] }

  pieces.parallel_each((index, edit piece) => {
    piece.clear()
    @add_piece(first + index, edit piece)
  })
}

pub simd fn Report.add_piece(self, piece: Int, edit out: List<u8>) {
  claim if piece >= @piece_count() { out == old out }

  first_id = piece * signatures_per_piece
  if first_id >= @analysis.routine_count() { return }

  end_id = min(first_id + signatures_per_piece, @analysis.routine_count())
  @analysis.prefetch(first_id, end_id)
  var found = Signature()
  var next = @entries.partition_point(entry => entry.address < @analysis.addresses[first_id])
  for id in first_id..end_id {
    describe(@analysis, id, edit found)
    if @entries.get(next + 8) is some(later) { later.name.bytes.prefetch(0) }
    first = next
    while next < @entries.size and @entries[next].address == found.address { next += 1 }

    // A blank line comes before each signature but the first.
    if id == 0 {
      out.extend(address_text(found.address))
    } else {
      add_address(edit out, found.address, before: '\n')
    }

    add_signature(edit out, found, @entries[first..next])
  }
}

// Adds all that follows the routine's address. `entries` are those for that address.
inline fn add_signature(edit out: List<u8>, found: Signature, entries: [Entry]) {
  add_heading(edit out, found, entries)
  for row in found.arguments.list {
    out.extend("  takes      ")
    add_column(edit out, row.places)
    add_reason(edit out, row.evidence)
  }

  for row in found.may_take.list {
    out.extend("  may take   ")
    add_column(edit out, row.places)
    add_reason(edit out, row.evidence)
  }

  if found.exit is some(exit) {
    add_exit(edit out, found, exit)
  } else {
    out.extend("  exits      never\n")
  }

  for (gap, at) in found.gaps {
    out.extend("  warning    may take more:")
    add_address(edit out, at)
    add_gap(edit out, gap)
  }

  if found.first_invalid is some(at) {
    out.extend("  warning   ")
    add_address(edit out, at)
    out.extend(" isn't an instruction\n")
  }

  if not found.has_caller and found.fates.list.any(row => row.evidence is :destroyed(_)) {
    out.extend("  note       no caller was found, so what it destroys may be a result\n")
  }

  if entries.is_empty() {
    out.extend("  note       it's called, but isn't in the list\n")
  }

  if found.lowest_given is some(at) {
    add_cited(edit out, "  note       rests on the targets given for", at)
    out.push('\n')
  }
}

// `entries` are those for the routine's address.
pub inline fn add_name(edit out: List<u8>, address: u32, entries: [Entry]) {
  start = out.size
  for entry in entries {
    if out.size > start { out.extend(" / ") }  // An empty name can only be the first.
    out.extend(entry.name)
  }

  if out.size == start { out.extend("sub_{address.hex(5)}") }
}

inline fn add_heading(edit out: List<u8>, found: Signature, entries: [Entry]) {
  out.push(' ')
  add_name(edit out, found.address, entries)
  out.push('(')
  add_list(edit out, found.arguments.places)
  out.push(')')
  results = found.results()
  if not results.is_empty() {
    out.extend(" -> ")
    add_list(edit out, results)
  }

  out.push('\n')
}

inline fn add_exit(edit out: List<u8>, found: Signature, exit: Exit) {
  for label in Label.all {
    for row in found.fates.list {
      if label_of(row.evidence) != label { continue }
      out.extend(label.heading[..13])
      add_column(edit out, row.places)
      add_fate(edit out, row.evidence)
    }
  }

  out.extend("  exits      at")
  for at in found.exit_addresses { add_address(edit out, at) }
  add_stack_change(edit out, exit.stack_change)
  if exit.may_overwrite_caller {
    out.extend("  warning    may overwrite its caller's stack\n")
  }
}

table Label | heading: Str {
  returns   | "  returns    "
  preserves | "  preserves  "
  unsure    | "  unsure     "
  destroys  | "  destroys   "
}

table label_of(fate: Fate) -> Label {
  :untouched or :restored(_, _) => :preserves
  :returned(_, _, _)            => :returns
  :unsure(_)                    => :unsure
  :destroyed(_)                 => :destroys
}

claim every fate: Fate { (label_of(fate) == :preserves) == fate.is_preserved() }

inline fn add_cited(edit out: List<u8>, words: Str, address: u32) {
  out.extend(words)
  add_address(edit out, address)
}

inline fn add_reason(edit out: List<u8>, reason: Reason) {
  match reason {
    :used(at) => add_cited(edit out, "used at", at)
    :passed(at, callee) => {
      add_cited(edit out, "passed to", callee)
      add_cited(edit out, " at", at)
    }
    :reachable(at) => add_cited(edit out, "on the stack, where a pointer may read it at", at)
    :stored_blindly(at) => add_cited(edit out, "stored, perhaps on the stack, at", at)
    :copied(to, at) => {
      out.extend("copied to ")
      add_list(edit out, Places.at_position(to))
      add_cited(edit out, ", which is set at", at)
    }
  }

  out.push('\n')
}

inline fn add_fate(edit out: List<u8>, fate: Fate) {
  match fate {
    :untouched => out.extend("unchanged at every exit")
    :restored(saved_at, restored_at) => {
      add_cited(edit out, "saved at", saved_at)
      add_cited(edit out, ", restored at", restored_at)
    }
    :unsure(some(at)) => {
      add_cited(edit out, "kept, unless", at)
      out.extend(" overwrites it")
    }
    :unsure(none) => out.extend("kept, unless it's overwritten unseen")
    :returned(set_at, call_at, is_sometimes_unchanged) => {
      add_cited(edit out, "set at", set_at)
      if is_sometimes_unchanged { out.extend(" on some paths") }
      add_cited(edit out, ", used after the call at", call_at)
    }
    :destroyed(set_at) => add_cited(edit out, "set at", set_at)
  }

  out.push('\n')
}

inline fn add_stack_change(edit out: List<u8>, change: StackChange) {
  match change {
    :exactly(words) => {
      out.extend(", with sp ")
      add_movement(edit out, words)
    }
    :probably(words) => {
      out.extend(", with sp probably ")
      add_movement(edit out, words)
    }
    :unknown => out.extend(", with sp unknown\n")
  }
}

inline fn add_movement(edit out: List<u8>, words: Int) {
  if words == 0 { return out.extend("unchanged\n") }
  out.extend(words.abs().with_noun("word", "words"))
  out.extend(if words > 0 { " higher\n" } else { " lower\n" })
}

const far_slot_text =
  " reaches past the {named_slots} stack words that are followed between routines\n"

inline fn add_gap(edit out: List<u8>, gap: Gap) {
  match gap {
    :unknown_call => out.extend(" calls unknown code\n")
    :unknown_jump => out.extend(" jumps to unknown code\n")
    :partial_callee => out.extend(" calls a routine that may take more\n")
    :lost_stack => out.extend(" is where sp becomes unknown\n")
    :far_slot => out.extend(far_slot_text)
    :below_sp => out.extend(" uses a word below sp\n")
    :pointer_read => out.extend(" may read its caller's stack through a pointer\n")
    :stray_pointer => out.extend(" may read any of the stack through a pointer\n")
  }
}

// The whole text, which main is proved to print.
pub spec fn Report.text(self) -> [u8] { @text_before(@piece_count()) }

pub spec fn Report.text_before(self, end: Int) -> [u8] {
  if not 0 < end <= Int.max_value() { return [] }
  @text_before(end - 1) + (@piece(end - 1) else [])
}

// Every order of the list's entries gives the same text, byte for byte.
pub proof fn listing_order_is_ignored(flows: FlowMap, first: List<Entry>, second: List<Entry>) {
  require is_permutation(first, second)

  claim if Report(flows, first) returns one and Report(flows, second) returns other {
    identical(one, other) and one.text() == other.text()
  }

  function_list.order_is_forgotten(first, second)
}
