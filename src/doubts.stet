// Whether a restart could make a change that the relay doesn't show. A change whose save failed may
// still be on the disk, until a later one has been written in its place.

pub shared port Doubts = Tally { count, raise, resolve, any_remain }

// The changes of this run whose outcome was unknown, and how many of those no longer matter.
pub type Tally { raised: Int = 0, resolved: Int = 0 }

pub fn new() -> Tally { Tally {} }

fn Tally.count(self) -> Int { @raised }

fn Tally.raise(edit self) { @raised += 1 }

// The first `count` doubts no longer matter, since a later change has been written.
fn Tally.resolve(edit self, count: Int) { @resolved = max(@resolved, count) }

fn Tally.any_remain(self) -> Bool { @resolved < @raised }
