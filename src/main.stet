// signatures IMAGE FUNCTIONS
import cli
import io
import system
import ./function_list
import ./processor
import ./report { report }

// Works out what each routine in a Platen firmware image takes, returns, preserves and destroys.
data Options {
  image: cli.File,            // a dump of the ROM
  functions: cli.FileOrDash,  // an address in hex on each line, and perhaps a name
}

Options is cli.Cli { image as "IMAGE", functions as "FUNCTIONS" }

fn main() -> u8 {
  options = cli.read<Options>("signatures") catch e { return cli.report(e) }
  text = run(options) catch e {
    return match e {
      processor.BadImage(bad) => complain(1, bad.message)
      function_list.BadLine(bad) =>
        complain(1, "line {bad.number} of the function list: {bad.problem.message}")
      io.Error(reason) => complain(2, "{reason}")
    }
  }

  io.with_stdout(add => add(text)) catch e { return complain(3, "the output is incomplete: {e}") }
  0
}

fn run(options: Options) -> Text {
  bytes = io.read(
    options.image.path(),
    max_bytes: 4 * processor.rom_words,
  ) catch io.Error { reason: :too_large, .. } {
    fail processor.BadImage.too_large
  }

  image = processor.read_image(bytes)
  listed = io.reader_or_stdin(options.functions.path()).read_all()
  report(image, function_list.parse(listed, image.size()))
}

fn complain(exit_code: u8, message: Str) -> u8 {
  io.report(exit_code, "signatures: {system.unquoted_line(message)}")
}
