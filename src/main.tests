// These tests run the real main on a simulated machine.
import server/scenarios { CommandResult, read_file_bytes, run_command, write_file }
import /tools/assemble/assembler { assemble }
import ./plain/report as plain
import ./printing { pieces_per_round }
import ./whole { headings_in }

fn with_firmware(source: Str, scene: fn()) {
  firmware = assemble(source)
  scenarios.run(main, autostart: false, () => {
    write_file("rom", firmware.image_bytes())
    write_file("list", firmware.function_list)
    scene()
  })
}

fn refusal(exit_code: Int, message: Str) -> CommandResult {
  CommandResult { exit_code, stderr: "signatures: {message}\n" }
}

test "the list comes from a file or from standard input" with scenarios {
  with_firmware("stop: halt", () => {
    expected = CommandResult { stdout: "0x00000 stop()\n  exits      never\n" }
    expect run_command("rom list") == expected
    expect run_command("rom -", input: "0 stop") == expected
    expect run_command("rom -", input: "") == CommandResult {}
  })
}

test "bad input exits with 1, and a missing file with 2" with scenarios {
  with_firmware("stop: halt", () => {
    expect run_command("rom -", input: "0\nlamp")
      == refusal(1, "line 2 of the function list: expected an address in hex")
    write_file("odd", "12345")
    expect run_command("odd list")
      == refusal(1, "the image doesn't hold a whole number of 4-byte words")
    expect run_command("x list") == refusal(2, "\"x\": no such file or folder")
    expect run_command("rom").exit_code == 2
    expect run_command("--help").stdout.contains("usage")
  })
}

test "a dump that ends inside a word, or before a listed address, is refused" with scenarios {
  with_firmware("f: ret", () => {
    write_file("odd", assemble("ret").image_bytes() + [0])
    expect run_command("odd list")
      == refusal(1, "the image doesn't hold a whole number of 4-byte words")
    expect run_command("rom -", input: "0 f\n1 past\n") == refusal(
      1,
      "line 2 of the function list: the address is outside the image (addresses count words, not bytes)",
    )
  })
}

const example_source: [u8] = embed "../example/scanner.asm"
const example_image: [u8] = embed "../example/scanner.rom"
const example_list: [u8] = embed "../example/scanner.txt"

test "the example is what its source assembles to, and has these signatures" with scenarios {
  with_firmware(example_source.utf8_lossy(), () => {
    expect read_file_bytes("rom") == example_image and read_file_bytes("list") == example_list
    expect headings_in(run_command("rom list").stdout) == [
      "0x00000 reset()",
      "0x00006 scan_page(r7, [sp+0]) -> r1",
      "0x00016 read_line(r7) -> r2, r7",
      "0x0001a sub_0001a(r9)",
      "0x00020 read_pixel()",
    ]
  })
}

test "every piece is printed once and in order, whether or not the last round is full"
    with scenarios {
  set_time_limit(120s)
  count = each(1, 2) * pieces_per_round * 256 + each(-1, 0, 1)
  source = List.filled_by(count, number => "f{number}: halt\n").join("")
  firmware = assemble(source)
  expected =
    plain.report(firmware.words, function_list.parse(firmware.function_list, firmware.image()))
  with_firmware(source, () => {
    expect run_command("rom list") == CommandResult { stdout: expected }
  })
}

test "targets are followed, even where they show that a routine doesn't return" with scenarios {
  with_firmware("f: callr r0 -> stop; call .data; stop: halt; .data: ret", () => {
    expect headings_in(run_command("rom list").stdout) == ["0x00000 f(r0)", "0x00002 stop()"]
  })
}

test "a loaded constant is followed, whether or not the list has targets" with scenarios {
  with_firmware("li r0, 3; callr r0; call 4; halt; jr r1", () => {
    report = run_command("rom -", input: each("0 f", "0 f\n4 -> 0")).stdout
    expect headings_in(report) == ["0x00000 f()", "0x00003 sub_00003()"]
  })
}

test "a bad line of targets exits with 1, and prints nothing else" with scenarios {
  command = each("rom -", "--unresolved rom -")
  with_firmware("push r4; callr r5; pop r4; ret; ret", () => {
    expect run_command(command, input: "0 run\n4 gray\n\n0 -> 4\n") == refusal(
      1,
      "line 4 of the function list: only a jr or a callr can have targets, and the address holds neither",
    )
  })
}

test "--unresolved lists what's reached and has no targets, even by way of targets" with scenarios {
  with_firmware("jr r0; callr r5; callr r6; ret; call 7; ret; callr r7; jr r3", () => {
    list = "0 command\n0 -> 1 4\n0x00001 ->  # callr r5 in command\n"
    expect run_command("--unresolved rom -", input: list) == CommandResult {
      stdout: """
        0x00001 ->  # callr r5 in command
        0x00002 ->  # callr r6 in command
        0x00007 ->  # jr r3 in sub_00007

        """,
    }
  })
}

test "--unresolved names the lowest routine that has the code, as its heading does" with scenarios {
  with_firmware("jr sp; jmp 0; jmp 0", () => {
    expect run_command("--unresolved rom -", input: "2 a\n1 z\n1\n1 y")
      == CommandResult { stdout: "0x00000 ->  # jr sp in y / z\n" }
  })
}

test "--unresolved prints nothing if nothing is left" with scenarios {
  with_firmware("f: jr r0 -> 0x999; callr r0", () => {
    expect run_command("--unresolved rom list") == CommandResult {}
    expect run_command("--unresolved rom -", input: "") == CommandResult {}
  })
}

test "--unresolved leaves out a constant that's followed, and has what's reached through it"
    with scenarios {
  source = """
    li r5, 12; callr r5; li r5, 12; callr r6; li r5, 12; out r1, 1; callr r5
    lui r5, 0; callr r5; li r5, 28672; callr r5; ret; jr r3
    """
  with_firmware(source, () => {
    expect run_command("--unresolved rom -", input: "0 main\n") == CommandResult {
      stdout: """
        0x00003 ->  # callr r6 in main
        0x00006 ->  # callr r5 in main
        0x00008 ->  # callr r5 in main
        0x0000a ->  # callr r5 in main
        0x0000c ->  # jr r3 in sub_0000c

        """,
    }
  })
}

test "--unresolved lists what can be reached without its li, until that has targets"
    with scenarios {
  with_firmware("blt r0, r1, .late; li r5, 4; .late: callr r5; ret; jr r6", () => {
    expect run_command("--unresolved rom -", input: "0 f")
      == CommandResult { stdout: "0x00002 ->  # callr r5 in f\n" }
    expect run_command("--unresolved rom -", input: "0 f\n2 -> 4")
      == CommandResult { stdout: "0x00004 ->  # jr r6 in sub_00004\n" }
  })
}
