// Starts and stops the built relay.
import exec
import io
import net
import settings
import streams
import system
import unix

// Scripts that fill the relay's memory give it this much.
pub const memory_limit: Literal = "32M"
pub const memory_limit_bytes = 32 << 20

pub type Relay {
  pub readonly dispatchers: net.Port,
  pub readonly handhelds: net.Port,
  process: exec.Child,
}

// The script's first free port, or with an offset, one of those after it.
pub fn free_port(offset: Int) -> net.Port {
  first = settings.port("PORT") else panic("PORT isn't set")
  net.Port.of(Int(first) + offset) else panic("there aren't enough ports after PORT")
}

pub fn command(
  dispatchers: net.Port,
  handhelds: net.Port,
  options: List<Text> = [],
) -> exec.Command {
  program = Env.get("PROGRAM") else panic("PROGRAM isn't set")
  addresses: List<Text> = [
    "--dispatchers",
    "127.0.0.1:{dispatchers}",
    "--handhelds",
    "127.0.0.1:{handhelds}",
  ]
  exec.any_program(program, addresses + options)
}

// Returns once the relay is listening. `memory` is its limit, if it's to have one.
pub fn Relay.start(memory: Literal? = none, log: exec.Stdio = :inherit) -> Relay {
  (dispatchers, handhelds) = (free_port(0), free_port(1))
  var options = exec.Start { output: :pipe, error: log }
  if memory is some(limit) {
    options.settings.push(exec.EnvVar { name: "STET_MEMORY", value: "{limit}" })
  }

  :started(process) =
    exec.start(command(dispatchers, handhelds), options) else panic("the relay didn't start")
  output = Exec.stream(process, :output) else panic("its output is a pipe")
  var lines = streams.LineReader.new(system.no_limit)
  for _ in 0..2 {
    if not output.next_line(edit lines) { panic("the relay didn't listen") }
  }

  Relay { dispatchers, handhelds, process }
}

pub fn Relay.stop(self, signal: unix.SignalKind = :term) {
  if exec.stop(@process, signal, 10s) is not :exited(0) { panic("the relay didn't stop cleanly") }
}

// The next relay then starts afresh.
pub fn Relay.stop_and_remove_data(self) {
  @stop()
  io.remove_tree("data")
}
