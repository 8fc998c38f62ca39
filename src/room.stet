// Whether there's memory for more stops and reports. It goes by an estimate of what's held, since
// the process's own figure stays up after rows are removed, and is low for a route that's unsent.
import runtime
import ./routes { Route }

// ## The policy
// Its figures are percentages of the memory limit.

// Data that's within this share always has room, whatever earlier work has left in use. The store
// refuses to grow at 75%, and this is a third of that. A row grows when it's sent, and rewriting
// many rows leaves about as much again in part-used pages.
const share_percent = 25

// Beyond the share, there's room while the stops and reports are estimated below one figure, and
// the memory that's really in use is below the other. It takes both: the estimate misses part-used
// pages, and the memory in use misses the growth of unsent routes.
//
// Empty routes are left out of that estimate, or yesterday's drivers would crowd out today's.
// Reports go on after new stops have ended, since a handheld's receipts wait behind them. But they
// have to leave memory for sending routes and listing reports.
pub table Growth | estimate_percent: Int | used_percent: Int {
  stops          | share_percent         | 50
  reports        | 35                    | 40
}

// What the relay holds. A driver whose route is empty keeps a row, for its update numbers.
pub data Load { stops_and_reports: Int, empty_routes: Int }

// The process's own figures. `used` counts part-used pages, and some of each van's connection.
pub data Memory { limit: Int, used: Int }

// It's none if there's no limit.
pub fn read_memory() -> Memory? {
  Memory { limit: try runtime.read(:memory_limit), used: try runtime.read(:memory_long_lived) }
}

fn Memory.fits(self, bytes: Int, percent: Int) -> Bool {
  own_needs + bytes < @limit / 100 * percent
}

fn Memory.uses_less_than(self, percent: Int) -> Bool { @used < @limit / 100 * percent }

fn Load.is_within_share(self, memory: Memory) -> Bool {
  memory.fits(@stops_and_reports + @empty_routes * empty_route_size, share_percent)
}

pub fn Load.has_room_for(self, growth: Growth, memory: Memory?) -> Bool {
  known = memory else return true
  @is_within_share(known)
    or (known.fits(@stops_and_reports, growth.estimate_percent)
      and known.uses_less_than(growth.used_percent))
}

// ## The estimate
// Its sizes are in bytes. They were measured on the built relay, and slow/room.stet checks them.

const own_needs = 1500 << 10  // the relay's buffers, whatever it holds
const max_packed_row = 1000   // The store packs a row of up to 1 KB, into far less memory.
const empty_route_size = 100
const large_route_size = 256 << 10

// What each thing takes besides its names, addresses and notes.
const route_overhead = 40
const packed_stop_overhead = 15
const unpacked_stop_overhead = 112
const report_overhead = 80

// It depends on the stops alone, so nothing that a driver does with them adds to it.
pub fn route_size(driver: Str, route: Route) -> Size {
  count = route.entries.size
  names = route.entries.sum(entry => entry.stop.id.size)
  texts = names + route.entries.sum(entry => entry.stop.address.size)
  packed = route_overhead + texts + count * packed_stop_overhead
  unpacked = route_overhead + texts + count * unpacked_stop_overhead

  // A route that has been sent lists its stops' names again.
  row_size = if packed + names <= max_packed_row { packed } else { unpacked }

  // A large route needs room for the copies that are made as it's sent.
  sending_room = max(row_size - large_route_size, 0) / 2

  // The driver's name is in the table and its two indexes.
  3 * driver.size + row_size + sending_room
}

// `texts` is the size of the report's names, address and note.
pub fn report_size(texts: Size) -> Size { report_overhead + texts }
