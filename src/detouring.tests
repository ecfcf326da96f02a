// Whole scripts with `detour` and `reroute`, played by the real main.
import server/scenarios { run_command }
import ./main

fn expect_run(script: Str, output: Str, options: Str = "", refusals: [Str] = []) {
  scenarios.run(main.main, autostart: false, files: [], () => {
    result = run_command(options, input: script)
    expect result.stdout == output
    expect result.exit_code == if refusals.is_empty() { 0 } else { 1 }
    expect result.stderr.lines().filter_map(line => line.strip_prefix("trails: ")) == refusals
  })
}

test "a detour goes by what its device knows, and changes nothing" with scenarios {
  script = """
    devices ann bo
    ann: draw ridge gate summit 1200
    ann: draw valley gate summit 900
    ann: suggest loop gate ridge summit valley gate
    ann: split ridge 400 saddle
    ann: split ridge 800 cairn
    ann: note ridge 700..720 view
    sync
    bo: remove ridge 500..650 washed out
    bo: draw bypass cairn saddle 550
    bo: note bypass 100..150 ladder
    ann: detour loop
    sync
    ann: detour loop
    """
  output = """
    -- detour on ann's device, at line 12
    route loop by ann: 2100 m, continuous
      1. gate -> saddle, 400 m forward on ridge 0..400
      2. saddle -> cairn, 400 m forward on ridge 400..800
           note 300 to 320 m after saddle, at 700..720: view (ann)
      3. cairn -> summit, 400 m forward on ridge 800..1200
      4. summit -> gate, 900 m backward on valley 900..0

    -- detour on ann's device, at line 14
    route loop by ann: 2250 m, continuous
      1. gate -> saddle, 400 m forward on ridge 0..400
      2. saddle -> cairn, 550 m backward on bypass 550..0 (detour)
           note 400 to 450 m after saddle, at 150..100: ladder (bo)
      3. cairn -> summit, 400 m forward on ridge 800..1200
      4. summit -> gate, 900 m backward on valley 900..0

    -- routes on every device
    route loop by ann: 2100 m, BROKEN
      1. gate -> saddle, 400 m forward on ridge 0..400
      2. saddle -> cairn, 400 m forward on ridge 400..800
           BREAK 100 to 250 m after saddle, at 500..650: washed out (bo)
           note 300 to 320 m after saddle, at 700..720: view (ann)
      3. cairn -> summit, 400 m forward on ridge 800..1200
      4. summit -> gate, 900 m backward on valley 900..0

    """
  expect_run(script, output)
}
