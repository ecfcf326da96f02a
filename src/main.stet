import cli
import io
import system
import ./disk { Percent }
import ./network { Delay, Faults }
import ./playback
import ./script
import ./units { Units }

// Plays a script of hikers' edits on a faulty network, and prints each route once all devices
// agree.
data Options {
  script: cli.File?,     // the script, or else it's read from standard input
  units: Units = :m,     // prints distances in metres, kilometres or miles
  seed: Int = 1,         // chooses the faults
  loss: Percent = 20,    // percent of messages that are lost
  repeat: Percent = 10,  // percent of messages that arrive twice
  delay: Delay = 5,      // the most ticks that a message takes
  crash: Percent = 2,    // percent of a device's ticks and saves in which it crashes
}

Options is cli.Cli { script as "SCRIPT", units as "--units" }

fn complain(exit_code: u8, message: Str) -> u8 {
  io.report(exit_code, "trails: {system.unquoted_line(message)}")
}

fn read_script(file: cli.File?) -> List<u8> {
  reader = io.reader_or_stdin(file?.path())
  reader.read_all()
}

fn main() -> u8 {
  options = cli.read<Options>("trails") catch e { return cli.report(e) }
  source = read_script(options.script) catch e { return complain(2, "{e}") }
  text = source.utf8() else return complain(2, "the script isn't UTF-8")
  parsed = script.parse(text) catch e { return complain(2, "line {e.line}: {e.reason}") }
  Options { loss, repeat, delay, crash, .. } = options
  faults = Faults { loss, repeat, delay, crash }
  outcome = playback.play(parsed, faults, options.seed, options.units) catch e {
    return complain(4, "the output is incomplete: {e}")
  }

  match outcome {
    :all_done => 0
    :some_refused => 1
    :stalled => 3
  }
}
