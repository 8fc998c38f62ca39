// Fills the built relay's memory with stops, and then with reports that nobody dismisses. The stops
// still have to go out, and the reports have to be listed and dismissed.
import ./support/filling { Shape }
import ./support/piling { fill_with_reports_then_deliver }

fn main() {
  fill_with_reports_then_deliver(Shape { stops: 100, address_size: 500 })
  fill_with_reports_then_deliver(Shape { stops: 50, address_size: 1 })
}
