// The tooth marks on the rock. Only the latest are kept, since algae has grown over the others.
import shading { Vec2 }

pub const capacity = 20_000

// An owner trims its garden. A wanderer's scrape goes down to the rock, and so does a poacher's.
pub type Kind = trim | scrape | poach

// One stroke of a limpet's tongue.
pub data Bite { from: Vec2, to: Vec2, tick: F32, kind: Kind }

// `count` includes the bites that have been forgotten.
pub type Bites { latest: List<Bite> = [], pub readonly count: Size = 0 }
  claim @latest.size == min(@count, capacity)

pub fn Bites.new() -> Bites { Bites {} }

pub fn Bites.add(edit self, bite: Bite) {
  if @count < capacity { @latest.push(bite) } else { @latest[@count % capacity] = bite }
  @count += 1
}

// The bites that are still kept, apart from the first `seen` that were ever made, oldest first.
pub fn Bites.since(self, seen: Size) -> List<Bite> {
  first = max(seen, @count - capacity)
  List.filled_by(@count - first, k => @latest[(first + k) % capacity])
}

test "the newest bites replace the oldest, and come back in order" {
  var bites = Bites()
  for tick in 0..20_002 {
    bites.add(Bite { from: Vec2.zero(), to: Vec2.zero(), tick: F32(tick), kind: :trim })
  }

  expect bites.since(19_999).map(bite => bite.tick) == [19_999, 20_000, 20_001]
  expect bites.since(0).size == 20_000 and bites.since(0)[0].tick == 2
  expect bites.since(20_002).is_empty()
}
