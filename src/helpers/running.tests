// Runs the real main on a simulated machine.
import server/scenarios { CommandResult, run_command }
import ../main

// Inside `scene`, each `run_command` starts main.
pub fn with_tool(scene: fn()) { scenarios.run(main.main, autostart: false, files: [], scene) }

// Expects the script to be played to its end, with just this output and these refusals.
pub fn expect_run(script: Str, output: Str, options: Str = "", refusals: [Str] = []) {
  with_tool(() => {
    result = run_command(options, input: script)
    expect result.stdout == output
    expect result.exit_code == if refusals.is_empty() { 0 } else { 1 }
    expect result.stderr.lines().filter_map(line => line.strip_prefix("trails: ")) == refusals
  })
}

// Expects none of the script to be played.
pub fn expect_wrong_script(script: Str, complaint: Str) {
  with_tool(() => {
    expect run_command("", input: script)
      == CommandResult { exit_code: 2, stderr: "trails: {complaint}\n" }
  })
}
