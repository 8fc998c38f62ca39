// Whether there's memory for more stops and reports. It goes by an estimate of what's held, since
// the process's own figure stays up after rows are removed, and is low for a route that's unsent.
//
// The sizes are in bytes. They were measured on the built relay, and slow/room.stet checks them.
import runtime
import ./reports { Recorded }
import ./routes { Route }

const own_needs = 1500 << 10  // the relay's buffers, whatever it holds
const max_packed_row = 1000   // The store packs a row of up to 1 KB, into far less memory.
const row_overhead = 40
const packed_stop_overhead = 15
const unpacked_stop_overhead = 112
const empty_route_size = 100

// It depends on the stops alone, so nothing that a driver does with them adds to it.
pub fn route_size(driver: Str, route: Route) -> Size {
  count = route.entries.size
  names = route.entries.sum(entry => entry.stop.id.size)
  texts = names + route.entries.sum(entry => entry.stop.address.size)
  packed = row_overhead + texts + count * packed_stop_overhead

  // A route that has been sent lists its stops' names again.
  stays_packed = packed + names <= max_packed_row
  rest = if stays_packed { packed } else { row_overhead + texts + count * unpacked_stop_overhead }
  3 * driver.size + rest  // The driver's name is in the table and its two indexes.
}

pub fn report_size(report: Recorded) -> Size {
  texts = report.driver.size + report.stop.size + report.address.size + (report.note?.size else 0)
  2 * row_overhead + texts
}

// What the relay holds. A driver whose route is empty keeps a row, for its update numbers.
pub data Load { stops_and_reports: Int, empty_routes: Int }

pub fn memory_limit() -> Int? { runtime.read(:memory_limit) }

fn fits(bytes: Int, percent: Int, limit: Int?) -> Bool {
  own_needs + bytes < (limit else return true) / 100 * percent
}

// The store refuses to grow at 75% of the memory limit, so new stops end at a third of that. A row
// grows when it's sent, and rewriting many rows leaves about as much again in part-used pages.
// Empty routes don't count toward that third, or yesterday's drivers would crowd out today's.
pub fn Load.has_room_for_stops(self, limit: Int?) -> Bool {
  fits(@stops_and_reports, 25, limit) and @has_room_for_reports(limit)
}

// Reports go on after new stops have ended, since a handheld's receipts wait behind them. But they
// too have to leave room for sending routes, and for listing the reports.
pub fn Load.has_room_for_reports(self, limit: Int?) -> Bool {
  fits(@stops_and_reports + @empty_routes * empty_route_size, 40, limit)
}
