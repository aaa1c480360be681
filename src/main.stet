// signatures IMAGE FUNCTIONS
import cli
import io
import parallel
import system
import ./flow { FlowMap }
import ./function_list { Entry }
import ./processor
import ./report { Report }
import ./returning { find_returning }

// Works out what each routine in a Platen firmware image takes, returns, preserves and destroys.
data Options {
  image: cli.File,            // a dump of the ROM
  functions: cli.FileOrDash,  // an address in hex on each line, and perhaps a name
}

Options is cli.Cli { image as "IMAGE", functions as "FUNCTIONS" }

// How many pieces of the report are put into words while as many others are being written.
const pieces_per_round = 6

fn main() -> u8 {
  options = cli.read<Options>("signatures") catch e { return cli.report(e) }
  run(options) catch e {
    match e {
      processor.BadImage(bad) => complain(1, bad.message)
      function_list.BadLine(bad) =>
        complain(1, "line {bad.number} of the function list: {bad.problem.message}")
      io.Error(reason) => complain(2, "{reason}")
    }
  }
}

// Returns the exit code.
fn run(options: Options) -> u8 {
  bytes = io.read(
    options.image.path(),
    max_bytes: 4 * processor.rom_words,
  ) catch io.Error { reason: :too_large, .. } {
    fail processor.BadImage.too_large
  }

  image = processor.read_image(bytes)
  listed = io.reader_or_stdin(options.functions.path()).read_all()
  var entries = List<Entry>()
  (_, returning) = parallel.both_complete(
    () => entries = function_list.parse(listed, image.size()),
    () => find_returning(image),
  )

  found = Report(FlowMap { image, returning }, entries)
  print(found) catch e { return complain(3, "the output is incomplete: {e}") }
  0
}

// `add` can't be called beside a parallel loop, but with_stdout also reports what Stdout loses.
fn print(found: Report) {
  var ready = List.filled(pieces_per_round, List<u8>()), next = copy ready
  io.with_stdout(_add => {
    for round in 0..=found.piece_count().ceil_div(pieces_per_round) {
      _ = parallel.both_complete(
        () => for piece in ready { Stdout.write(piece) },
        () => next.parallel_each((index, edit piece) => {
          piece.clear()
          found.add_piece(round * pieces_per_round + index, edit piece)
        }),
      )

      swap(edit ready, edit next)
    }
  })
}

fn complain(exit_code: u8, message: Str) -> u8 {
  io.report(exit_code, "signatures: {system.unquoted_line(message)}")
}
