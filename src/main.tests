// These tests run the real main on a simulated machine.
import server/scenarios { CommandResult, run_command, start_command, write_file }

fn with_tool(scene: fn()) {
  scenarios.run(
    main,
    autostart: false,
    files: [
      ("tests.csv", "test,bin\nCONT,9\nVDD_LEAK,4\nVDD_LEAK_HI,5\n"),
      ("good.log", "WAFER 1\r\nDIE 0 0\r\nCONT PASS\r\nBIN 1\r\n"),
    ],
    scene,
  )
}

test "a clean audit exits with 0" with scenarios {
  with_tool(() => {
    expect run_command("--tests tests.csv good.log")
      == CommandResult { stdout: "1 die: 1 correct, 0 misbinned, 0 duplicate, 0 unchecked\n" }
  })
}

test "findings from several logs exit with 1" with scenarios {
  log = "WAFER 1\nDIE 0 0\nBIN 4\nDIE 0 1\nVDD_LEAK PASS\nVDD_LEAK_HI FAIL\nBIN 4"
  stdout = """
    Misbinned
    Lot  Wafer  X  Y  Logged bin  Correct bin  Deciding test  Where
    -    1      0  1  4           5            VDD_LEAK_HI    -:4

    Duplicate
    Lot  Wafer  X  Y  Where
    -    1      0  0  good.log:2, -:2

    2 dies: 0 correct, 1 misbinned, 1 duplicate, 0 unchecked

    """
  with_tool(() => {
    expect run_command("--tests tests.csv good.log -", input: log)
      == CommandResult { exit_code: 1, stdout }
  })
}

test "the pass bin can be chosen" with scenarios {
  with_tool(() => {
    expect run_command("--tests tests.csv --pass-bin 0 -", input: "DIE 0 0\nBIN 0").exit_code == 0
    expect run_command("--tests tests.csv --pass-bin 0 good.log").exit_code == 1
  })
}

fn refusal(message: Str) -> CommandResult {
  CommandResult { exit_code: 2, stderr: "binaudit: {message}\n" }
}

test "bad input exits with 2, says where it is and prints no report" with scenarios {
  with_tool(() => {
    write_file("twice.csv", "test,bin\nCONT,9\nCONT,8\n")
    write_file("bad.log", "DIE 0 0\nBIN x\n")
    write_file("empty.log", "")
    expect run_command("--tests twice.csv good.log") == refusal("twice.csv:3: CONT is listed twice")
    expect run_command("--tests tests.csv good.log bad.log")
      == refusal("bad.log:2: expected a whole number of 0 or more after BIN, as in BIN 7")
    expect run_command("--tests tests.csv empty.log") == refusal("empty.log: no DIE line was found")
    expect run_command("--tests tests.csv gone.log") == refusal("gone.log: no such file or folder")
    expect run_command("--tests gone.csv good.log") == refusal("gone.csv: no such file or folder")
  })
}

test "a bad command line exits with 2" with scenarios {
  arguments = each("good.log", "--tests tests.csv", "--tests tests.csv --pass-bin=-1 good.log")
  with_tool(() => { expect run_command(arguments).exit_code == 2 })
}

test "a report that can't be written exits with 3" with scenarios {
  with_tool(() => {
    process = start_command("--tests tests.csv good.log")
    process.close_output()
    expect process.wait_for_exit(1m) == 3
  })
}
