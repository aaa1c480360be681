// Lists the jumps and calls through registers that have no targets yet, as lines for the list.
import ./flow { FlowMap }
import ./function_list { Entry }
import ./processor { address_text, decode, register_name }
import ./report { add_name }
import ./routines { find_routines }

pub fn unresolved_lines(flows: FlowMap, take entries: List<Entry>) -> List<u8> {
  lines_in_order(flows, function_list.in_order(entries))
}

fn lines_in_order(flows: FlowMap, entries: [Entry]) -> List<u8> {
  found = find_routines(flows, entries.map(entry => entry.address))
  var out = List<u8>()
  for sharers in found.indirects.chunks_by(indirect => indirect.at) {
    lowest = sharers[0]
    if lowest.has_targets { continue }
    instruction = decode(flows.image.word(lowest.at)) else panic("it was decoded before")
    out.extend("{address_text(lowest.at)} ->  # ")
    out.extend("{instruction.opcode.mnemonic} {register_name(instruction.a)} in ")
    address = found.addresses[lowest.id]
    first = entries.partition_point(entry => entry.address < address)
    end = entries.partition_point(entry => entry.address <= address)
    add_name(edit out, address, entries[first..end])
    out.push('\n')
  }

  out
}

pub proof fn listing_order_is_ignored(flows: FlowMap, first: List<Entry>, second: List<Entry>) {
  require is_permutation(first, second)

  claim if unresolved_lines(flows, first) returns one
      and unresolved_lines(flows, second) returns other {
    one == other
  }

  function_list.order_is_forgotten(first, second)
}
