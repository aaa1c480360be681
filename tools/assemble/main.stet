import cli
import io
import ./assembler

// Assembles a Platen program into an image and a list of its functions.
data Options { source: cli.File, image: cli.File, functions: cli.File }

Options is cli.Cli {
  source as "SOURCE", image as "IMAGE", functions as "FUNCTIONS"
}

fn main() -> u8 {
  options = cli.read<Options>("assemble") catch e { return cli.report(e) }
  run(options) catch e {
    return match e {
      assembler.BadStatement(bad) => io.report(1, "assemble: can't assemble {bad.text}")
      io.Error(reason) => io.report(2, "assemble: {reason}")
    }
  }

  0
}

fn run(options: Options) {
  assembled = assembler.assemble(io.read_text(options.source.path()))
  io.save(options.image.path(), assembled.image_bytes())
  io.save(options.functions.path(), assembled.function_list)
}
