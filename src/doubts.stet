// Whether a restart could make a change that the relay doesn't show. A change whose save failed may
// still be on the disk, until a later one has been written in its place.

pub shared port Doubts = Tally { count, raise, settle, any_remain }

// The changes of this run whose outcome was unknown, and how many of those no longer matter.
pub type Tally { raised: Int = 0, settled: Int = 0 }

pub fn new() -> Tally { Tally {} }

fn Tally.count(self) -> Int { @raised }

fn Tally.raise(edit self) { @raised += 1 }

fn Tally.settle(edit self, count: Int) { @settled = max(@settled, count) }

fn Tally.any_remain(self) -> Bool { @settled < @raised }
