// The built relay's exit codes, and who may read its data.
import exec
import io
import unix { FileInfo }
import ./support/clients { Client, add_request }
import ./support/relays { Relay, command, free_port }

fn expect_exit(code: Int, started: exec.Command) {
  actual = exec.run(started, timeout: 1m).code()
  if actual != code { panic("the relay exited with {actual}, and not {code}") }
}

fn expect_private(path: Path) {
  :ok(metadata) = FileInfo.stat(:path(path), true) else panic("{path} can't be looked at")
  if (metadata.mode & 0o077) != 0 { panic("{path} is open to the group or to others") }
}

fn start_others_beside_one() {
  relay = Relay.start(log: :file("relay.log", :truncate))
  var desk = Client.new(relay.dispatchers)
  desk.request(add_request("ann", "s1", "1 Elm St"))

  expect_exit(2, command(free_port(2), free_port(3), ["--silent-after", "soon"]))
  expect_exit(3, command(free_port(2), free_port(3)))
  expect_exit(1, command(relay.dispatchers, free_port(3), ["--data", "other"]))
  desk.request(add_request("ann", "s2", "1 Elm St"))

  relay.stop(:int)
  if not io.read_text("relay.log").contains("drivers with updates still owed: 1\n") {
    panic("the relay didn't log what's owed")
  }

  expect_private("data")
  for name in io.list_names("data") { expect_private("data/{name}") }
  io.remove_tree("data")
}

fn start_on_data_cut_short() {
  relay = Relay.start()
  var desk = Client.new(relay.dispatchers)
  for n in 0..50 { desk.request(add_request("ann", "s{n}", "1 Elm St")) }
  relay.stop()

  saved = io.read("data/state.1")
  middle = saved.find_bytes("s25") else panic("the stops are in another file")
  io.save_private("data/state.1", saved[..middle])
  expect_exit(4, command(relay.dispatchers, relay.handhelds))
}

fn main() {
  start_others_beside_one()
  start_on_data_cut_short()
}
