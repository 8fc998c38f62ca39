// As test/backlog.stet, but on a relay that has already done a day's work.
import ../test/support/filling { Shape }
import ../test/support/piling { fill_with_reports_then_deliver }

fn main() {
  fill_with_reports_then_deliver(Shape { stops: 50, address_size: 1 }, earlier_vans: 250)
  fill_with_reports_then_deliver(Shape { stops: 6, address_size: 1 }, earlier_vans: 250)

  // These take a fraction of their room until they're sent.
  fill_with_reports_then_deliver(
    Shape { stops: 70, address_size: 1, name_size: 2 },
    earlier_vans: 20,
  )
}
