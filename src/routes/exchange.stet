// A route's exchange with the handheld: the updates that go out, and the acks, receipts and reports
// that come back.
part of routes

fn Route.cancellations(self) -> List<Cancellation> {
  @entries
    .filter(entry => entry.change is :canceled)
    .map(entry => Cancellation { stop: entry.stop.id, cancellation: entry.update })
}

// Returns the update to send, and from now on counts it as sent. So save the route before sending.
pub fn Route.issue_update(edit self) -> Update {
  // It lists just the planned stops, in their order.
  claim result.stops == @plan()

  // It has every cancellation that lacks a receipt.
  claim every entry in @entries {
    if entry.change == :canceled {
      any sent in result.cancellations {
        sent.stop == entry.stop.id and sent.cancellation == entry.update
      }
    }
  }

  // It cancels only what the record does, so never a planned stop, or one that vanished.
  claim every sent in result.cancellations {
    any entry in @entries {
      entry.change == :canceled and entry.stop.id == sent.stop and entry.update == sent.cancellation
    }
  }

  claim @entries == old @entries

  // The record counts this update as sent, and all that it carries, so their answers will be taken.
  claim result.update == @sent and every entry in @entries { entry.update <= @sent }
  claim @sent_order == result.stops.map(stop => stop.id)

  // All the changes share one new number, so no ack of an earlier update can settle them.
  claim @sent == old @sent + 1 or identical(self, old self)

  // A retry with nothing new keeps its number, so a slow ack of the first try still counts.
  claim if @sent_order == old @sent_order
      and every entry in @entries { entry.update <= old @sent } {
    @sent == old @sent
  }

  // The driver is told of no stop without the record saying so.
  claim every stop in result.stops { @holds_as_sent(stop) }

  if @has_unsent_changes() {
    @sent += 1
    @sent_order = @planned_order()
  }

  Update { update: @sent, stops: @planned_stops(), cancellations: @cancellations() }
}

// Answers may come late or twice, so one that says nothing new is ignored.
pub fn Route.acknowledge(edit self, update: Int) {
  claim @acknowledged
    == if update <= @sent { max(update, old @acknowledged) } else { old @acknowledged }
  claim @entries == old @entries

  if @acknowledged < update <= @sent { @acknowledged = update }
}

pub fn Route.accept_receipt(edit self, receipt: Cancellation) {
  // A receipt removes a stop exactly when it names that stop's cancellation, and that has been
  // sent.
  claim every entry in old @entries {
    @entries.has(entry)
      != (entry.change == :canceled
        and entry.stop.id == receipt.stop
        and entry.update == receipt.cancellation
        and entry.update <= @sent)
  }

  // Nothing takes the removed stop's place.
  claim every entry in @entries { (old @entries).has(entry) }

  // The other stops are left alone, in their order.
  claim without(@entries, receipt.stop) == without(old @entries, receipt.stop)

  if receipt.cancellation > @sent { return }  // It can't confirm what hasn't been sent.
  @entries.retain(entry => {
    entry.change is not :canceled
      or entry.stop.id != receipt.stop
      or entry.update != receipt.cancellation
  })
}

spec fn Route.is_about(self, report: Report, entry: Entry) -> Bool {
  entry.stop.id == report.stop and entry.listed_from <= report.update <= @sent
}

spec fn is_old_news(report: Report, entry: Entry) -> Bool {
  match report.outcome {
    :delivered => entry.outcome is some(:delivered)
    :failed => entry.outcome is not none or report.update < entry.tried_from
  }
}

pub fn Route.accept_report(edit self, report: Report) -> Verdict {
  claim (result == :unknown) == not any was in old @entries { (old self).is_about(report, was) }
  claim every was in old @entries {
    if (old self).is_about(report, was) { (result == :repeat) == is_old_news(report, was) }
  }

  // Nothing changes but the outcome of the stop whose report is recorded.
  claim if result != :recorded { identical(self, old self) }
  claim @entries.size == (old @entries).size and every i, was in old @entries {
    if result == :recorded and was.stop.id == report.stop {
      @entries[i] == Entry { ..was, outcome: report.outcome }
    } else {
      @entries[i] == was
    }
  }

  at = @position_of(report.stop) else return :unknown
  entry = @entries[at]
  if report.update < entry.listed_from or report.update > @sent { return :unknown }
  if entry.outcome is some(:delivered) { return :repeat }

  has_try_failed = entry.outcome is some(:failed) or report.update < entry.tried_from
  if report.outcome is :failed and has_try_failed { return :repeat }
  @entries[at] = Entry { ..entry, outcome: report.outcome }
  :recorded
}
