// How a saved route may change. State.rules proves these of every change to the saved state,
// whether or not it uses Route's methods. So they read only the record, and share no code with
// those.
import ./routes { Route }
import ./state { Driver }

// If the count of updates went back, a stop that went out would look unsent, and an old answer
// could pass for a new one.
pub fn keeps_numbers(before: Route, after: Route) -> Bool {
  before.sent <= after.sent and before.acknowledged <= after.acknowledged
}

// A stop that went out stays on the record, as one that went out, at least until its cancellation
// has been sent. A claim in main.stet says that it then takes the receipt to remove it.
pub fn keeps_stops_that_went_out(before: Route, after: Route) -> Bool {
  before.entries.all(was => {
    went_out = was.change != :added or was.update <= before.sent
    can_be_confirmed = was.change == :canceled and was.update <= before.sent
    is_kept = after.entries.any(
      now => now.stop == was.stop and (now.change != :added or now.update <= after.sent)
    )
    not went_out or can_be_confirmed or is_kept
  })
}

// A delivered stop stays delivered for as long as it's on the record.
pub fn keeps_deliveries(before: Route, after: Route) -> Bool {
  before.entries.all(was => {
    was.outcome is not some(:delivered)
      or after.entries.all(now => now.stop.id != was.stop.id or now.outcome is some(:delivered))
  })
}

// Only an ack or a receipt starts a wait again, so no dispatcher can hide a silent driver.
pub fn keeps_waiting(before: Driver, after: Driver) -> Bool {
  has_ack = after.route.acknowledged > before.route.acknowledged
  has_receipt = before.route.entries.any(was => {
    was.change == :canceled and not after.route.entries.any(now => now.stop == was.stop)
  })

  before.waiting_since is none
    or after.waiting_since is none
    or after.waiting_since == before.waiting_since
    or has_ack
    or has_receipt
}
