import cli
import io
import /tools/assemble/assembler { assemble }
import ./firmware { varied_routines, web_of_calls }

type Kind = varied | web

// Makes an image that nearly fills the ROM, and its list of functions, to time the program on.
data Options {
  kind: Kind,  // 23,000 routines of all sorts, or 80,000 short ones that all call each other
  seed: u64 = 1,
  image: cli.File,
  functions: cli.File,
}

Options is cli.Cli { kind as "KIND", image as "IMAGE", functions as "FUNCTIONS" }

fn main() -> u8 {
  options = cli.read<Options>("generate") catch e { return cli.report(e) }
  assembled = assemble(match options.kind {
    :varied => varied_routines(options.seed, 23_000)
    :web => web_of_calls(options.seed, 80_000, has_far_calls: true)
  })

  io.save(options.image.path(), assembled.image_bytes())
  io.save(options.functions.path(), assembled.function_list)
  0
}
