// The fleet's recorded reports, in the order of their numbers. They outlast their stops.
import format { Flat }
import json { Json }
import server/store
import ./messages { Address, Name, Note, Outcome, Report }
import ./room
import ./routes { Entry }

const page_size = 500

pub data Recorded is Json {
  driver: Name,
  stop: Name,
  address: Address,
  outcome: Outcome,
  note: Note?,
  at: Moment,
  while_canceling: Bool,
}

// `entry` is the stop that was reported.
pub fn Recorded.new(driver: Name, report: Report, entry: Entry, at: Moment) -> Recorded {
  Recorded {
    driver,
    stop: entry.stop.id,
    address: entry.stop.address,
    outcome: report.outcome,
    note: report.note,
    at,
    while_canceling: entry.change is :canceled,
  }
}

fn Recorded.text_size(self) -> Size {
  @driver.size + @stop.size + @address.size + (@note?.size else 0)
}

pub data Numbered is Json { report: Int, recorded: Flat<Recorded> }

// A dispatcher named a number that no report has had yet.
pub type UnknownReport {}

// `sizes` has every report under this one key, so that the store keeps their total.
const all_reports = 0

data ReportIndexes { sizes: store.Index<Int> }

ReportIndexes is store.Indexes<Int, Recorded> {
  fn add_keys(edit self, _number: Int, recorded: Recorded) {
    @sizes.add_amount(all_reports, room.report_size(recorded.text_size()))
  }
}

// The key of the counter's one row. It's in saved data, so it can't change.
const latest_key = 0

pub type Ledger {
  rows: store.Table<Int, Recorded, store.InMemory, ReportIndexes> = store.Table(),
  counter: store.Table<Int, Size> = store.Table(),  // the latest number that was given
  older_latest: Size = 0,  // where older relays kept that, which counts until `counter` has a row
}

pub Ledger is store.Tables { older_latest as "latest" }

pub fn Ledger.new() -> Ledger { Ledger {} }

pub spec fn Ledger.latest(self) -> Size { @counter.row(latest_key) else @older_latest }

pub spec fn Ledger.saved(self, number: Int) -> Recorded? { @rows.row(number) }

fn Ledger.read_latest(self) -> Size { @counter.get(latest_key) else @older_latest }

pub fn Ledger.append(edit self, take recorded: Recorded) {
  claim @latest() == (old self).latest() + 1 and @saved(@latest()) == old recorded
  claim (old self).saved(@latest()) is none and @rows.differs_only_at(old @rows, @latest())

  number = @read_latest() + 1
  @counter.put(latest_key, number)
  @rows.insert(number, recorded)
}

pub fn Ledger.has_full_page(self) -> Bool { @rows.size() >= page_size }

// The memory that the reports take, in bytes.
pub fn Ledger.total_size(self) -> Size { @rows.sum_by(it => it.sizes, all_reports) }

pub fn Ledger.page_after(self, after: Int) -> List<Numbered> {
  @rows.all()
    .after(after)
    .limit(page_size)
    .to_list()
    .map(((report, recorded)) => Numbered { report, recorded: Flat(recorded) })
}

// How many reports were discarded, and whether more are left up to the number that was given.
pub data Discarded { count: Size, has_more: Bool }

// Discards the oldest reports up to that number, a page at most.
pub fn Ledger.discard_oldest(edit self, through: Int) -> Discarded {
  claim fails == (through > @latest()) and @latest() == (old self).latest()
  claim every number: Int {
    @saved(number) == (old self).saved(number)
      or (succeeds and number <= through and @saved(number) is none)
  }

  if through > @read_latest() { fail UnknownReport {} }
  numbers = @rows.all().through(through).limit(page_size).keys()
  for number in numbers { @rows.remove(number) }
  has_more = not @rows.all().through(through).limit(1).keys().is_empty()
  Discarded { count: numbers.size, has_more }
}
