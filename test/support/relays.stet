// Starts and stops the built relay.
import exec
import io
import net
import settings
import streams
import system

// In bytes. Scripts that fill the relay's memory give it this much.
pub const memory_limit = 32 << 20

pub type Relay {
  pub readonly dispatchers: net.Port,
  pub readonly handhelds: net.Port,
  process: exec.Child,
}

// Returns once the relay is listening. `memory` is its limit in bytes, if it's to have one.
pub fn Relay.start(memory: Int? = none) -> Relay {
  dispatchers = settings.port("PORT") else panic("PORT isn't set")
  handhelds = net.Port.of(Int(dispatchers) + 1) else panic("there's no port after PORT")
  program = Env.get("PROGRAM") else panic("PROGRAM isn't set")
  command = exec.any_program(program, [
    "--dispatchers",
    "127.0.0.1:{dispatchers}",
    "--handhelds",
    "127.0.0.1:{handhelds}",
  ])

  var options = exec.Start { output: :pipe, error: :inherit }
  if memory is some(bytes) {
    options.settings.push(exec.EnvVar { name: "STET_MEMORY", value: system.any_setting("{bytes}") })
  }

  :started(process) = exec.start(command, options) else panic("the relay didn't start")
  output = Exec.stream(process, :output) else panic("its output is a pipe")
  var lines = streams.LineReader.new(system.no_limit)
  for _ in 0..2 {
    if not output.next_line(edit lines) { panic("the relay didn't listen") }
  }

  Relay { dispatchers, handhelds, process }
}

pub fn Relay.stop(self) {
  if exec.stop(@process, :term, 10s) is not :exited(0) { panic("the relay didn't stop cleanly") }
}

// The next relay then starts afresh.
pub fn Relay.stop_and_remove_data(self) {
  @stop()
  io.remove_tree("data")
}
