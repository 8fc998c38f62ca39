// Plays a dispatcher, a bad link and a handheld against one Route, its Pacer and the wait behind
// reports of silence, and compares them with a plain model of the spec.
import ./messages { Address, Cancellation, Name, Outcome, Report, Stop, Update, Verdict }
import ./pacing { Pacer }
import ./routes { Route, Status }
import ./silence

const retry_delays = [5s, 10s, 20s, 40s, 1m]

type Id = a | b | c  // With only three, steps often name the same stop.
type Street = elm | oak

type Step =
  | add(Id, Street, before: Id?)
  | move(Id, before: Id?)
  | cancel(Id)
  | clear
  | send
  | lose_update
  | deliver_update
  | deliver_answer(u8)  // Any answer so far, so they come late, twice, out of order or never.
  | round_trip
  | send_when_due
  | wait(seconds: u8)
  | resize(hundreds: u8)  // From now on, an update's line has that many bytes.
  | reconnect
  | finish(Id, Outcome)  // The driver reports a stop that the handheld has seen.
  | stray_report(Id, Outcome, update: u8)

type Answer = ack(Int) | receipt(Cancellation) | report(Report)

// What has happened to a stop since it first went out.
data History {
  first_update: Int,
  retried_after: Int = 0,  // the latest update when another try was last queued
  has_failed: Bool = false,
  is_delivered: Bool = false,
}

// The last update on the current connection.
data Attempt {
  update: Int,
  at: Duration,
  retries: Int,
  line_size: Size,
  is_acknowledged: Bool = false,
}

type World {
  // The code under test.
  route: Route = Route.new(),
  saved: Route = Route.new(),
  pacer: Pacer = Pacer.new(),
  waiting_since: Moment? = none,

  // The model.
  elapsed: Duration = 0s,
  line_size: Size = 100,
  issued: Int = 0,
  answered: Int = 0,
  issued_plan: List<Stop> = [],
  is_exposed_changed: Bool = false,  // a stop that went out was canceled or restored since then
  attempt: Attempt? = none,
  owed_since: Duration? = none,
  plan: List<Stop> = [],                  // what the dispatcher wants, and isn't finished
  exposed: Map<Text, Stop> = Map(),       // the stops that went out, and have no valid receipt
  canceling: Set<Text> = Set(),           // those of them that are canceled
  asked: Map<Text, Int> = Map(),          // the cancellations that went out, and still stand
  histories: Map<Text, History> = Map(),  // of the exposed stops
  in_flight: Deque<Update> = Deque(),
  answers: List<Answer> = [],
  handheld: List<Stop> = [],
  seen_in: Map<Text, Int> = Map(),  // the latest update in which the handheld saw each stop
}

fn name_of(id: Id?) -> Name? { Name((try id).name) }

fn World.plans(self, id: Str) -> Bool { @plan.any(stop => stop.id == id) }

fn World.clock(self) -> MonotonicTime { Clock.monotonic() + @elapsed }

fn World.has_news(self) -> Bool { @plan != @issued_plan or @is_exposed_changed }

fn World.is_owed(self) -> Bool { @has_news() or @answered < @issued or not @asked.is_empty() }

fn World.oldest_owed(self) -> Int {
  min(@answered + 1, @asked.values().min() else Int.max_value())
}

fn World.time_until_due(self) -> Duration? {
  attempt = @attempt else return if @issued > 0 or @has_news() { 0s } else { none }
  if attempt.is_acknowledged and @has_news() { return 0s }
  if attempt.is_acknowledged and not @is_owed() { return none }
  var wait = retry_delays[min(attempt.retries, 4)]
  while wait < 1m and (wait.seconds() + 1) * 250 <= attempt.line_size { wait += 1s }
  max(attempt.at + wait - @elapsed, 0s)
}

// Follows each change to the route, as a save does.
fn World.save(edit self) {
  if @route != @saved {
    now = Moment.epoch() + @elapsed
    @waiting_since = silence.waiting_since(@waiting_since, @saved, @route, now)
    @saved = @route
  }

  @owed_since = if @is_owed() { @owed_since else @elapsed } else { none }
}

fn World.put_in_plan(edit self, stop: Stop, before: Name?) {
  if before == stop.id { return }
  @plan.retain(other => other.id != stop.id)
  @plan.insert(@plan.find_where(other => before == other.id) else @plan.size, stop)
}

fn World.add(edit self, stop: Stop, before: Name?) {
  replaces_exposed = @exposed.get(stop.id) is some(earlier) and earlier != stop
  is_delivered = @histories.get(stop.id) is some(history) and history.is_delivered
  if @plans(stop.id)
      or replaces_exposed
      or is_delivered
      or (before is some(next) and not @plans(next)) {
    expect @route.add(stop, before) fails _
    return
  }

  @route.add(stop, before)
  @put_in_plan(stop, before)
  @asked.swap_remove(stop.id)
  @canceling.swap_remove(stop.id)
  if @exposed.has(stop.id) { @is_exposed_changed = true }
  if edit @histories.get(stop.id) is some(history) and history.has_failed {
    history.has_failed = false
    history.retried_after = @issued
  }
}

fn World.move(edit self, id: Name, before: Name?) {
  if not @plans(id) or (before is some(next) and not @plans(next)) {
    expect @route.move(id, before) fails _
    return
  }

  @route.move(id, before)
  stop = copy (@plan.first_where(other => other.id == id) else panic("it's planned"))
  @put_in_plan(stop, before)
}

fn World.cancel(edit self, id: Name) {
  if not @plans(id) and not @exposed.has(id) {
    expect @route.cancel(id) fails _
    return
  }

  @route.cancel(id)
  if @exposed.has(id) and @canceling.add(id) { @is_exposed_changed = true }
  @plan.retain(stop => stop.id != id)
}

fn World.clear(edit self) {
  delivered = @exposed.keys().filter(id => @ending_of(id) is some(:delivered))
  expect @route.clear() == delivered.size
  @canceling.extend(delivered)
  if not delivered.is_empty() { @is_exposed_changed = true }
}

fn World.send(edit self) {
  update = @route.issue_update()
  @pacer.note_sent(update.update, @line_size, @clock())

  // However many changes there were, they make one new update.
  is_new = @has_news()
  if is_new { @issued += 1 }
  expect update.update == @issued and update.stops == @plan
  expect update.cancellations.map(sent => Text(sent.stop)).sorted() == @canceling.keys().sorted()

  for stop in update.stops {
    if not @exposed.has(stop.id) { @histories[stop.id] = History { first_update: @issued } }
    @exposed[stop.id] = stop
  }

  for sent in update.cancellations { @asked[sent.stop] = sent.cancellation }
  @in_flight.push_back(update)
  @issued_plan = @plan
  @is_exposed_changed = false

  retries = if @attempt is some(last) and not (is_new and last.is_acknowledged) {
    last.retries + 1
  } else {
    0
  }

  @attempt = Attempt { update: @issued, at: @elapsed, retries, line_size: @line_size }
  @save()
}

fn World.send_when_due(edit self) {
  @elapsed += @pacer.time_until_due(@route, @clock()) else return
  @send()
}

fn World.reconnect(edit self) {
  @pacer = Pacer.new()
  @attempt = none
  @in_flight = Deque()
}

// This handheld lets go of a stop only when it's told to cancel it.
fn World.deliver_update(edit self) {
  update = @in_flight.pop_front() else return
  @handheld.retain(held => {
    not update.cancellations.any(sent => sent.stop == held.id)
      and not update.stops.any(stop => stop.id == held.id)
  })

  @handheld.extend(update.stops)
  for stop in update.stops { @seen_in[stop.id] = update.update }
  @answers.push(:ack(update.update))
  for sent in update.cancellations { @answers.push(:receipt(sent)) }
}

fn World.finish(edit self, id: Name, outcome: Outcome) {
  update = @seen_in.get(id) else return
  @answers.push(:report(Report { stop: id, update, outcome }))
}

fn World.verdict_on(self, report: Report) -> Verdict {
  history = @histories.get(report.stop) else return :unknown
  if not (history.first_update <= report.update <= @issued) { return :unknown }
  match report.outcome {
    _ if history.is_delivered => :repeat
    :failed if history.has_failed or report.update <= history.retried_after => :repeat
    else => :recorded
  }
}

fn World.deliver_report(edit self, report: Report) {
  verdict = @verdict_on(report)
  expect @route.accept_report(report) == verdict
  if verdict is not :recorded { return }

  edit history = @histories.get(report.stop) else panic("it went out")
  if report.outcome is :failed { history.has_failed = true } else { history.is_delivered = true }
  @plan.retain(stop => stop.id != report.stop)
}

fn World.deliver_answer(edit self, index: Int) {
  oldest = @oldest_owed()
  match copy @answers[index] {
    :ack(update) => {
      @route.acknowledge(update)
      @pacer.note_ack(update)
      @answered = max(@answered, update)
      if edit @attempt is some(last) and last.update == update { last.is_acknowledged = true }
    }
    :receipt(receipt) => {
      @route.accept_receipt(receipt)
      if @asked.get(receipt.stop) == receipt.cancellation {
        @asked.swap_remove(receipt.stop)
        @exposed.swap_remove(receipt.stop)
        @canceling.swap_remove(receipt.stop)
        @histories.swap_remove(receipt.stop)
      }
    }
    :report(report) => @deliver_report(report)
  }

  if @oldest_owed() > oldest { @owed_since = @elapsed }
  @save()
}

fn World.deliver_everything(edit self) {
  first_new = @answers.size
  while not @in_flight.is_empty() { @deliver_update() }
  for index in first_new..@answers.size { @deliver_answer(index) }
}

fn World.run(edit self, step: Step) {
  match step {
    :add(id, street, before) =>
      @add(Stop { id: Name(id.name), address: Address(street.name) }, name_of(before))
    :move(id, before) => @move(Name(id.name), name_of(before))
    :cancel(id) => @cancel(Name(id.name))
    :clear => @clear()
    :send => @send()
    :lose_update => _ = @in_flight.pop_front()
    :deliver_update => @deliver_update()
    :deliver_answer(pick) => if not @answers.is_empty() {
      @deliver_answer(Int(pick) % @answers.size)
    }
    :round_trip => {
      @send()
      @deliver_everything()
    }
    :send_when_due => @send_when_due()
    :wait(seconds) => @elapsed += 1s * Int(seconds)
    :resize(hundreds) => @line_size = 100 * Int(hundreds)
    :reconnect => @reconnect()
    :finish(id, outcome) => @finish(Name(id.name), outcome)
    :stray_report(id, outcome, pick) =>
      @deliver_report(Report { stop: Name(id.name), update: Int(pick) % (@issued + 2), outcome })
  }

  @save()
}

// The status of a stop that's on the record, but is no longer to be driven to.
fn World.ending_of(self, id: Str) -> Status? {
  if @canceling.has(id) { return :canceling }
  history = try @histories.get(id)
  if history.is_delivered { :delivered } else if history.has_failed { :failed } else { none }
}

fn World.left_to_drive(self) -> List<Stop> {
  @handheld.filter(stop => @ending_of(stop.id) is not some(:delivered | :failed))
}

fn World.check(self) {
  recorded = @route.entries.map(entry => entry.stop)
  expected = @exposed.values() + @plan.filter(stop => not @exposed.has(stop.id))
  expect recorded.sorted_by(stop => stop.id[..]) == expected.sorted_by(stop => stop.id[..])
  expect @handheld.all(stop => recorded.has(stop))
  if @route.is_settled() { expect @left_to_drive() == @plan }
  for entry in @route.entries {
    if @ending_of(entry.stop.id) is some(status) {
      expect @route.status_of(entry) == status
    } else {
      expect @route.status_of(entry) is :queued | :sent | :acknowledged
    }
  }

  expect @route.is_settled() == not @is_owed()
  expect @pacer.time_until_due(@route, @clock()) == @time_until_due()
  expect @waiting_since == @owed_since.map(since => Moment.epoch() + since)
}

test "the record covers all that the driver has, and one round trip settles it" (
  steps: List<Step>,
) {
  var world = World {}
  for step in steps {
    world.run(step)
    world.check()
  }

  // The van is in reach now, and the relay sends only when the pacer says so.
  in_reach_at = world.elapsed
  world.send_when_due()
  world.deliver_everything()
  world.check()
  expect world.elapsed - in_reach_at <= 1m
  expect world.route.is_settled() and world.left_to_drive() == world.plan
  expect world.time_until_due() is none and world.waiting_since is none
}
