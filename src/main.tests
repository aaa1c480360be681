// These tests run the real main on a simulated machine.
import server/scenarios { CommandResult, read_file_bytes, run_command, write_file }
import /tools/assemble/assembler { assemble }
import ./plain/report as plain
import ./printing { pieces_per_round }

fn with_firmware(source: Str, scene: fn()) {
  firmware = assemble(source)
  scenarios.run(main, autostart: false, () => {
    write_file("rom", firmware.image_bytes())
    write_file("list", firmware.function_list)
    scene()
  })
}

fn refusal(exit_code: Int, message: Str) -> CommandResult {
  CommandResult { exit_code, stderr: "signatures: {message}\n" }
}

test "the list comes from a file or from standard input" with scenarios {
  with_firmware("stop: halt", () => {
    expected = CommandResult { stdout: "0x00000 stop()\n  exits      never\n" }
    expect run_command("rom list") == expected
    expect run_command("rom -", input: "0 stop") == expected
    expect run_command("rom -", input: "") == CommandResult {}
  })
}

test "bad input exits with 1, and a missing file with 2" with scenarios {
  with_firmware("stop: halt", () => {
    expect run_command("rom -", input: "0\nlamp")
      == refusal(1, "line 2 of the function list: expected an address in hex")
    write_file("odd", "12345")
    expect run_command("odd list")
      == refusal(1, "the image doesn't hold a whole number of 4-byte words")
    expect run_command("x list") == refusal(2, "\"x\": no such file or folder")
    expect run_command("rom").exit_code == 2
    expect run_command("--help").stdout.contains("usage")
  })
}

const example_source: [u8] = embed "../example/scanner.asm"
const example_image: [u8] = embed "../example/scanner.rom"
const example_list: [u8] = embed "../example/scanner.txt"

test "the example is what its source assembles to, and has these signatures" with scenarios {
  with_firmware(example_source.utf8_lossy(), () => {
    expect read_file_bytes("rom") == example_image and read_file_bytes("list") == example_list
    expect run_command("rom list").stdout.lines().filter(line => line.starts_with("0x")) == [
      "0x00000 reset()",
      "0x00006 scan_page(r7, [sp+0]) -> r1",
      "0x00016 read_line(r7) -> r2, r7",
      "0x0001a sub_0001a(r9)",
      "0x00020 read_pixel()",
    ]
  })
}

test "every piece is printed once and in order, whether or not the last round is full"
    with scenarios {
  set_time_limit(120s)
  count = each(1, 2) * pieces_per_round * 256 + each(-1, 0, 1)
  source = List.filled_by(count, number => "f{number}: halt\n").join("")
  firmware = assemble(source)
  expected =
    plain.report(firmware.words, function_list.parse(firmware.function_list, firmware.image()))
  with_firmware(source, () => {
    expect run_command("rom list") == CommandResult { stdout: expected }
  })
}
