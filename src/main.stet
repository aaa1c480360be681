// signatures [--unresolved] IMAGE FUNCTIONS
import cli
import io
import parallel
import system
import ./constants { find_loaded }
import ./flow { FlowMap }
import ./function_list { Listing }
import ./printing { print_report }
import ./processor
import ./returning { find_returning }
import ./targets { Targets, no_targets }
import ./unresolved { unresolved_lines }

// Works out what each routine in a Platen firmware image takes, returns, preserves and destroys.
data Options {
  image: cli.File,            // a dump of the ROM
  functions: cli.FileOrDash,  // an address in hex on each line, and perhaps a name or -> targets
  unresolved: Bool,           // list the jumps and calls through registers that have no targets
}

Options is cli.Cli { image as "IMAGE", functions as "FUNCTIONS" }

fn main() -> u8 {
  options = cli.read<Options>("signatures") catch e { return cli.report(e) }
  run(options) catch e {
    match e {
      processor.BadImage(bad) => complain(1, bad.message)
      function_list.BadLine(bad) =>
        complain(1, "line {bad.number} of the function list: {bad.problem.message}")
      io.Error(reason) => complain(2, "{reason}")
    }
  }
}

// Returns the exit code.
fn run(options: Options) -> u8 {
  bytes = io.read(
    options.image.path(),
    max_bytes: 4 * processor.rom_words,
  ) catch io.Error { reason: :too_large, .. } {
    fail processor.BadImage.too_large
  }

  image = processor.read_image(bytes)
  listed = io.reader_or_stdin(options.functions.path()).read_all()
  var listing = Listing {}, assumed = no_targets

  // Most lists give no targets, so that's assumed while this one is parsed.
  (_, assumed_returning) = parallel.both_complete(
    () => listing = function_list.parse(listed, image),
    () => {
      assumed = no_targets.with_loaded(find_loaded(image))
      find_returning(image, assumed)
    },
  )

  targets = Targets(listing.ranges, image.size()).with_loaded(assumed.loaded)
  returning = if targets == assumed { assumed_returning } else { find_returning(image, targets) }
  flows = FlowMap { image, targets, returning }
  {
    if options.unresolved {
      io.with_stdout(add => add(unresolved_lines(flows, listing.entries)))
    } else {
      _ = print_report(flows, take listing.entries)
    }
  } catch e {
    return complain(3, "the output is incomplete: {e}")
  }

  0
}

fn complain(exit_code: u8, message: Str) -> u8 {
  io.report(exit_code, "signatures: {system.unquoted_line(message)}")
}
