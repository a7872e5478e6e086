// A number of things of each kind, such as what's in the bag.
import ./item { Item, Kind }

pub type Stock { counts: List<Size> }
  claim @counts.size == Kind.all.size

pub fn Stock.of(count: fn(Kind) -> Size) -> Stock { Stock { counts: Kind.all.map(count) } }

pub fn Stock.count(self, kind: Kind) -> Size { @counts[Int(kind)] }
