// Plays a script on a simulation, and prints what it asks to see.
import io
import ./network { Faults }
import ./report
import ./request { Refusal, route_called }
import ./script { Line, Script }
import ./simulation { Simulation, Stalled, patience_ticks }
import ./units { Units }

pub type Outcome = all_done | some_refused | stalled

// A line that's refused changes nothing, and the script goes on.
pub fn play(script: Script, faults: Faults, seed: Int, units: Units) -> Outcome {
  var simulation = Simulation(script.devices, faults, seed), outcome = Outcome.all_done
  for line in script.lines {
    perform(edit simulation, line, units) catch e {
      match e {
        Refusal(refusal) => {
          io.print_error("trails: line {line.number}: refused: {refusal.reason}")
          outcome = :some_refused
        }
        Stalled(_) => return give_up("line {line.number}")
        io.Error(error) => fail error
      }
    }
  }

  simulation.reunite() catch Stalled(_) { return give_up("after the last line") }
  io.write_stdout(agreed_routes(simulation, units))
  io.print_error(statistics(simulation))
  outcome
}

fn perform(edit simulation: Simulation, line: Line, units: Units) {
  match line.command {
    :request(device, request) => simulation.record(device, request)
    :show(index, view) => {
      device = simulation.device(index)
      (word, listing) = match view {
        :routes => ("routes", report.routes(device.atlas, units))
        :paths => ("paths", report.paths(device.atlas, units))
        :detour(route) =>
          ("detour", report.detoured_route(device.atlas, route_called(device.atlas, route), units))
      }

      io.write_stdout("-- {word} on {device.name}'s device, at line {line.number}\n{listing}\n")
    }
    :run(ticks) => for _ in 0..ticks { simulation.tick() }
    :sync => simulation.sync()
    :partition(groups) => simulation.partition(groups)
    :heal => simulation.heal()
    :crash(device) => simulation.crash(device)
    :restart(device) => simulation.restart(device)
  }
}

fn give_up(when: Str) -> Outcome {
  io.print_error(
    "trails: {when}: gave up on syncing, since no edit got through in {patience_ticks} ticks"
  )
  :stalled
}

fn agreed_routes(simulation: Simulation, units: Units) -> Text {
  listings = simulation.on_each_device(device => report.routes(device.atlas, units))
  if listings.any(listing => listing != listings[0]) {
    panic("devices with the same edits disagree")
  }

  "-- routes on every device\n{listings[0]}"
}

fn statistics(simulation: Simulation) -> Text {
  network = simulation.network
  messages = "{network.sent} sent, {network.lost} lost, {network.repeated} repeated"
  crashes = "{simulation.crashes}, {simulation.crashes_while_saving} while saving"
  "ticks: {network.now}; messages: {messages}; crashes: {crashes}"
}
