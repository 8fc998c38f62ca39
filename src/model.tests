// Plays a dispatcher, a bad link and a handheld against one Route, and compares it with a plain
// model of the spec.
import ./routes { Address, Cancellation, Name, Route, Stop, Update }

type Id = a | b | c  // With only three, steps often name the same stop.
type Street = elm | oak

type Step =
  | add(Id, Street, before: Id?)
  | move(Id, before: Id?)
  | cancel(Id)
  | send
  | lose_update
  | deliver_update
  | deliver_answer(u8)  // Any answer so far, so they come late, twice, out of order or never.
  | round_trip

type Answer = ack(Int) | receipt(Cancellation)

type World {
  route: Route = Route.new(),
  plan: List<Stop> = [],             // what the dispatcher wants
  exposed: Map<Text, Stop> = Map(),  // the stops that went out, and have no valid receipt
  asked: Map<Text, Int> = Map(),     // the cancellations that went out, and still stand
  in_flight: Deque<Update> = Deque(),
  answers: List<Answer> = [],
  handheld: List<Stop> = [],
}

fn name_of(id: Id?) -> Name? { Name((try id).name) }

fn World.plans(self, id: Str) -> Bool { @plan.any(stop => stop.id == id) }

fn World.put_in_plan(edit self, stop: Stop, before: Name?) {
  if before == stop.id { return }
  @plan.retain(other => other.id != stop.id)
  @plan.insert(@plan.find_where(other => before == other.id) else @plan.size, stop)
}

fn World.add(edit self, stop: Stop, before: Name?) {
  replaces_exposed = @exposed.get(stop.id) is some(earlier) and earlier != stop
  if @plans(stop.id) or replaces_exposed or (before is some(next) and not @plans(next)) {
    expect @route.add(stop, before) fails _
    return
  }

  @route.add(stop, before)
  @put_in_plan(stop, before)
  @asked.swap_remove(stop.id)
}

fn World.move(edit self, id: Name, before: Name?) {
  if not @plans(id) or (before is some(next) and not @plans(next)) {
    expect @route.move(id, before) fails _
    return
  }

  @route.move(id, before)
  stop = copy (@plan.first_where(other => other.id == id) else panic("it's planned"))
  @put_in_plan(stop, before)
}

fn World.cancel(edit self, id: Name) {
  if not @plans(id) and not @exposed.has(id) {
    expect @route.cancel(id) fails _
    return
  }

  @route.cancel(id)
  @plan.retain(stop => stop.id != id)
}

fn World.send(edit self) {
  update = @route.issue_update()
  expect update.stops == @plan
  expect update.cancellations.map(sent => Text(sent.stop)).sorted()
    == @exposed.keys().filter(id => not @plans(id)).sorted()

  for stop in update.stops { @exposed[stop.id] = stop }
  for sent in update.cancellations { @asked[sent.stop] = sent.cancellation }
  @in_flight.push_back(update)
}

// This handheld lets go of a stop only when it's told to cancel it.
fn World.deliver_update(edit self) {
  update = @in_flight.pop_front() else return
  @handheld.retain(held => {
    not update.cancellations.any(sent => sent.stop == held.id)
      and not update.stops.any(stop => stop.id == held.id)
  })

  @handheld.extend(update.stops)
  @answers.push(:ack(update.update))
  for sent in update.cancellations { @answers.push(:receipt(sent)) }
}

fn World.deliver_answer(edit self, index: Int) {
  match copy @answers[index] {
    :ack(update) => @route.acknowledge(update)
    :receipt(receipt) => {
      @route.accept_receipt(receipt)
      if @asked.get(receipt.stop) == receipt.cancellation {
        @asked.swap_remove(receipt.stop)
        @exposed.swap_remove(receipt.stop)
      }
    }
  }
}

fn World.round_trip(edit self) {
  first_new = @answers.size
  @send()
  while not @in_flight.is_empty() { @deliver_update() }
  for index in first_new..@answers.size { @deliver_answer(index) }
}

fn World.run(edit self, step: Step) {
  match step {
    :add(id, street, before) =>
      @add(Stop { id: Name(id.name), address: Address(street.name) }, name_of(before))
    :move(id, before) => @move(Name(id.name), name_of(before))
    :cancel(id) => @cancel(Name(id.name))
    :send => @send()
    :lose_update => _ = @in_flight.pop_front()
    :deliver_update => @deliver_update()
    :deliver_answer(pick) => if not @answers.is_empty() {
      @deliver_answer(Int(pick) % @answers.size)
    }
    :round_trip => @round_trip()
  }
}

fn World.check(self) {
  recorded = @route.entries.map(entry => entry.stop)
  expected = @exposed.values() + @plan.filter(stop => not @exposed.has(stop.id))
  expect recorded.sorted_by(stop => stop.id[..]) == expected.sorted_by(stop => stop.id[..])
  expect @handheld.all(stop => recorded.has(stop))
  if @route.is_settled() { expect @handheld == @plan }
}

test "the record covers all that the driver has, and one round trip settles it" (
  steps: List<Step>,
) {
  var world = World {}
  for step in steps {
    world.run(step)
    world.check()
  }

  world.round_trip()
  expect world.route.is_settled() and world.handheld == world.plan
}
