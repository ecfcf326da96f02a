// Whole scripts that the model makes up, played by the real main and compared with the model.
import server/scenarios { run_command }
import ../helpers/running { with_tool }
import ../model/outing { Outing, max_delay }
import ../model/view { Unit }

fn refused_lines(stderr: Str) -> List<Int> {
  stderr.lines().filter_map(line => {
    (number, rest) = (try line.strip_prefix("trails: line ")).cut(':')
    if (try rest).starts_with(" refused: ") { number.to_int() } else { none }
  })
}

fn expect_as_modelled(outing: Outing, seed: Int) {
  with_tool(() => {
    units = if outing.unit is :m { "" } else { "--units {outing.unit.name}" }
    result = run_command(
      "{units} --seed={seed} --loss 30 --repeat 30 --delay {max_delay} --crash 10",
      input: outing.script(),
    )
    expect result.exit_code == if outing.refused.is_empty() { 0 } else { 1 }
    expect refused_lines(result.stderr) == outing.refused
    expect result.stdout == outing.output()
  })
}

test "every device prints what the model does, through all the faults" (seed: Int) with scenarios {
  set_time_limit(120s)
  expect_as_modelled(Outing(seed, 120), seed)
}

test "in a tangle of paths, every detour is the one that the model chooses" (seed: Int)
    with scenarios {
  set_time_limit(120s)
  expect_as_modelled(Outing.in_tangle(seed), seed)
}

test "in kilometres and miles too, everything is as the model prints it" (seed: Int)
    with scenarios {
  set_time_limit(120s)
  unit = if seed % 2 == 0 { Unit.km } else { Unit.mi }
  expect_as_modelled(Outing(seed, 60, unit), seed)
}

test "so are the detours in a tangle" (seed: Int) with scenarios {
  set_time_limit(120s)
  expect_as_modelled(Outing.in_tangle(seed, :km), seed)
}
