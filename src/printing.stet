// Prints the report. Its pieces are put into words on all cores, while earlier ones are written.
import io
import parallel
import ./flow { FlowMap }
import ./function_list { Entry }
import ./report { Report }

// How many pieces are put into words while as many others are being written.
pub const pieces_per_round = 6

// A proof can't follow the calls that are made beside a parallel loop. So the functions here tell
// it what they wrote, in a result that's never built.
pub type Written = ProofOnly<List<u8>>

pub fn print_report(take flows: FlowMap, take entries: List<Entry>) -> Written {
  claim if succeeds { result == Report(flows, entries).text() }

  found = Report(flows, entries)
  var written: Written = proof_only([])

  // `add` can't be called beside a parallel loop, but with_stdout also reports what Stdout loses.
  io.with_stdout(_add => written = write_in_rounds(found))
  written
}

fn write_in_rounds(found: Report) -> Written {
  claim result == found.text()
  claim never uses Stdout except [write_all]

  rounds = found.piece_count().ceil_div(pieces_per_round)
  var ready = List.filled(pieces_per_round, List<u8>()), next = copy ready
  var written: Written = proof_only([])
  for round in 0..rounds + 1 {
    invariant written == found.text_before((round - 1) * pieces_per_round)
    invariant written + ready.flat_map(piece => piece)
      == found.text_before(round * pieces_per_round)

    (latest, _) = parallel.both_complete(
      () => write_all(ready),
      () => found.fill_pieces(round * pieces_per_round, edit next),
    )

    proof pieces_continue_text(found, round * pieces_per_round, next)
    written = proof_only(written + latest)
    swap(edit ready, edit next)
  }

  proof later_pieces_are_empty(found, rounds * pieces_per_round)
  written
}

fn write_all(pieces: [List<u8>]) -> Written {
  claim result == Stdout.write.calls.flat_map(call => call.args.data)
  claim result == pieces.flat_map(piece => piece)

  for piece in pieces { Stdout.write(piece) }
  proof_only(pieces.flat_map(piece => piece))
}

proof fn pieces_continue_text(found: Report, first: Int, pieces: [List<u8>]) {
  require first >= 0, first + pieces.size <= Int.max_value()
  require every index in 0..pieces.size { found.piece(first + index) == pieces[index] }

  claim found.text_before(first + pieces.size)
    == found.text_before(first) + pieces.flat_map(piece => piece)

  if pieces.size > 0 {
    pieces_continue_text(found, first, pieces[..pieces.size - 1])
  }
}

proof fn later_pieces_are_empty(found: Report, end: Int) {
  require found.piece_count() <= end <= Int.max_value()

  claim found.text_before(end) == found.text()

  if end > found.piece_count() { later_pieces_are_empty(found, end - 1) }
}
