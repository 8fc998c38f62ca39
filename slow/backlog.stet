// As test/backlog.stet, but on a relay that has already done a day's work.
import ../test/support/filling { Shape }
import ../test/support/piling { fill_with_reports_then_deliver }

fn main() {
  fill_with_reports_then_deliver(Shape { stops: 50, address_size: 1 }, earlier_vans: 250)
  fill_with_reports_then_deliver(Shape { stops: 6, address_size: 1 }, earlier_vans: 250)
}
