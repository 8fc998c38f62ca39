// Whether there's memory for more stops and reports. It goes by an estimate of what's held, since
// the process's own figure stays up after rows are removed, and is low for a route that's unsent.
//
// The sizes are in bytes. They were measured on the built relay, and slow/room.stet checks them.
import runtime
import ./reports { Recorded }
import ./routes { Route }

const own_needs = 1500 << 10  // the relay's buffers, whatever it holds
const max_packed_row = 1000   // The store packs a row of up to 1 KB, into far less memory.
const row_overhead = 40
const packed_stop_overhead = 15
const unpacked_stop_overhead = 112
const empty_route_size = 100
const large_route_size = 256 << 10

// It depends on the stops alone, so nothing that a driver does with them adds to it.
pub fn route_size(driver: Str, route: Route) -> Size {
  count = route.entries.size
  names = route.entries.sum(entry => entry.stop.id.size)
  texts = names + route.entries.sum(entry => entry.stop.address.size)
  packed = row_overhead + texts + count * packed_stop_overhead

  // A route that has been sent lists its stops' names again.
  stays_packed = packed + names <= max_packed_row
  rest = if stays_packed { packed } else { row_overhead + texts + count * unpacked_stop_overhead }

  // The driver's name is in the table and its two indexes. A large route needs room for the copies
  // that are made as it's sent.
  3 * driver.size + rest + max(rest - large_route_size, 0) / 2
}

pub fn report_size(report: Recorded) -> Size {
  texts = report.driver.size + report.stop.size + report.address.size + (report.note?.size else 0)
  2 * row_overhead + texts
}

// What the relay holds. A driver whose route is empty keeps a row, for its update numbers.
pub data Load { stops_and_reports: Int, empty_routes: Int }

// The process's own figures. `used` counts part-used pages, and some of each van's connection.
pub data Memory { limit: Int, used: Int }

// It's none if there's no limit.
pub fn read_memory() -> Memory? {
  Memory { limit: try runtime.read(:memory_limit), used: try runtime.read(:memory_long_lived) }
}

// The store refuses to grow at 75% of the memory limit, and the data's share is a third of that. A
// row grows when it's sent, and rewriting many rows leaves about as much again in part-used pages.
const share_percent = 25

fn Memory.fits(self, bytes: Int, percent: Int) -> Bool {
  own_needs + bytes < @limit / 100 * percent
}

fn Memory.uses_less_than(self, percent: Int) -> Bool { @used < @limit / 100 * percent }

// Such a load always has room, whatever earlier work has left in use.
fn Load.is_within_share(self, memory: Memory) -> Bool {
  memory.fits(@stops_and_reports + @empty_routes * empty_route_size, share_percent)
}

// Empty routes only count once memory is short, or yesterday's drivers would crowd out today's.
pub fn Load.has_room_for_stops(self, memory: Memory?) -> Bool {
  known = memory else return true
  @is_within_share(known)
    or (known.fits(@stops_and_reports, share_percent) and known.uses_less_than(50))
}

// Reports go on after new stops have ended, since a handheld's receipts wait behind them. But they
// have to leave memory for sending routes and listing reports. That takes both figures: the
// estimate misses part-used pages, and `used` misses the growth of unsent routes.
pub fn Load.has_room_for_reports(self, memory: Memory?) -> Bool {
  known = memory else return true
  @is_within_share(known) or (known.fits(@stops_and_reports, 35) and known.uses_less_than(40))
}
