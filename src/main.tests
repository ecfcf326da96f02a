// The command's input, options and exit codes. What scripts print is tested in whole_scripts/.
import server/scenarios { CommandResult, run_command }
import ./helpers/running { expect_wrong_script, with_tool }

const washout: [u8] = embed "../examples/washout.trails"
const washout_output: [u8] = embed "../examples/washout.out"

const readme: [u8] = embed "../README.md"
const first_script: [u8] = embed "../examples/loop.trails"

const ridge = "devices ann bo\nann: draw ridge gate summit 1000\n"

test "the example prints the same routes, whatever the faults" with scenarios {
  with_tool(() => {
    scenarios.write_file("washout", washout)
    faults = each(
      "",
      "--loss 0 --repeat 0 --delay 1 --crash 0",
      "--loss 70 --repeat 50 --delay 30 --crash 25",
    )
    result = run_command("washout --seed {each(1..4)} {faults}")
    expect result.exit_code == 0 and result.stdout.bytes == washout_output
  })
}

fn is_block_in_readme(text: Str) -> Bool { readme.contains("```\n{text}```\n") }

test "the README's scripts print just what it shows" with scenarios {
  with_tool(() => {
    script = first_script.utf8_lossy()
    first = run_command("", input: script)
    expect is_block_in_readme(script) and is_block_in_readme(first.stdout + first.stderr)
    expect is_block_in_readme(run_command("--units mi", input: script).stdout)

    faults = "--seed 7 --loss 60 --repeat 30 --delay 20 --crash 10"
    expect readme.contains(faults) and run_command(faults, input: script).stdout == first.stdout

    more = "sync\nbo: draw bypass saddle summit 950\nbo: reroute loop\n"
    expect is_block_in_readme(more)
    expect is_block_in_readme(run_command("", input: script + more).stdout)
  })
}

test "a seed repeats its run" with scenarios {
  with_tool(() => {
    first = run_command("--seed 7", input: "{ridge}run 100")
    expect run_command("--seed 7", input: "{ridge}run 100") == first
    expect run_command("--seed 8", input: "{ridge}run 100").stderr != first.stderr
  })
}

test "a refused line changes nothing, and the script goes on" with scenarios {
  with_tool(() => {
    input = "{ridge}bo: split ridge 5 post\ncrash ann\nann: routes\nrestart ann\nann: paths"
    result = run_command("", input: input)
    expect result.exit_code == 1
    expect result.stderr.lines()[..2] == [
      "trails: line 3: refused: no path is called ridge",
      "trails: line 5: refused: ann has crashed, and needs a restart",
    ]
    expect result.stdout == """
      -- paths on ann's device, at line 7
      path ridge by ann: 1000 m, continuous
        1. gate -> summit, 1000 m forward on ridge 0..1000

      -- routes on every device
      no routes

      """
  })
}

test "nothing runs if the script or the options are wrong" with scenarios {
  with_tool(() => {
    expect run_command("", input: "{ridge}ann: routes\ndi: routes")
      == CommandResult { exit_code: 2, stderr: "trails: line 4: no device is called di\n" }
    expect run_command("x")
      == CommandResult { exit_code: 2, stderr: "trails: \"x\": no such file or folder\n" }
    scenarios.write_file("binary", [0xff, 0xfe])
    expect run_command("binary")
      == CommandResult { exit_code: 2, stderr: "trails: the script isn't UTF-8\n" }
    expect run_command("--loss 101", input: ridge).exit_code == 2
  })
}

test "devices that can't sync aren't shown as agreeing" with scenarios {
  with_tool(() => {
    why = "gave up on syncing, since no edit got through in 10000 ticks\n"
    expect run_command("--loss 100 --crash 0", input: "{ridge}sync")
      == CommandResult { exit_code: 3, stderr: "trails: line 3: {why}" }
    expect run_command("--loss 100 --crash 0", input: ridge)
      == CommandResult { exit_code: 3, stderr: "trails: after the last line: {why}" }
  })
}

test "a file may have CR LF, and an edit outlasts its device's crash" with scenarios {
  script = """
    devices ann bo
    # Ann's battery dies before she has told anyone of the slide.
    ann: draw ridge gate summit 1200
    ann: suggest up gate ridge summit
    sync

    ann: remove ridge 500..650
    crash ann
    ann: note ridge 10..20 lost
    sync
    bo: routes
    restart ann

    """
  output = """
    -- routes on bo's device, at line 11
    route up by ann: 1200 m, continuous
      1. gate -> summit, 1200 m forward on ridge 0..1200

    -- routes on every device
    route up by ann: 1200 m, BROKEN
      1. gate -> summit, 1200 m forward on ridge 0..1200
           BREAK 500 to 650 m after gate, at 500..650: removed (ann)

    """
  with_tool(() => {
    scenarios.write_file("day.trails", script.replace("\n", "\r\n"))
    result = run_command("day.trails")
    expect result.exit_code == 1 and result.stdout == output
    expect result.stderr.starts_with("trails: line 9: refused: ann has crashed")
  })
}

test "what was printed before a sync gave up stays printed" with scenarios {
  with_tool(() => {
    input = "devices ann bo\nann: draw ridge gate summit 1200\nbo: paths\nsync\nbo: paths\n"
    result = run_command("--loss 100", input: input)
    expect result.exit_code == 3 and result.stderr.starts_with("trails: line 4: gave up on syncing")
    expect result.stdout == "-- paths on bo's device, at line 3\nno paths\n\n"
  })
}

test "a wrong stretch on the last line stops the earlier lines too" with scenarios {
  script = """
    devices ann
    ann: draw ridge gate summit 1200
    ann: paths
    ann: remove ridge 500...650 washed out
    """
  expect_wrong_script(script, "line 4: 500...650 isn't a stretch: expected POINT..POINT")
}
