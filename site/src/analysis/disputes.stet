// Whether the harvests bear out a lead that the lines give.
import ../../../share/harvest { FarmYields }
import ./lines { Stretch }

// A rival that gave as much as the leader on the lead's own farms, and their means there. Those are
// rounded down, so that showing one in t/ha doesn't round it up twice.
pub data Dispute { rival: Size, rival_mean: Int, leader_mean: Int }

// A straight line can flatter a variety that levels off, so this goes by the harvests themselves.
pub fn dispute_of(farms: [FarmYields], stretch: Stretch, variety_count: Size) -> Dispute? {
  spec first = stretch.leaders[0]
  claim (result is none) == every other in 0..variety_count {
    other == first or total_in(farms, stretch, other) < total_in(farms, stretch, first)
  }

  // It names the rival that gave the most, or the first in the plan of those that tie.
  claim if result is some(found) {
    most = total_in(farms, stretch, found.rival)
    found.rival != first and found.rival < variety_count and every other in 0..variety_count {
      total = total_in(farms, stretch, other)
      other == first or total < most or (total == most and found.rival <= other)
    }
  }

  claim if result is some(found) {
    count = farms.count(farm => stretch.from <= farm.average <= stretch.to)
    found.rival_mean == total_in(farms, stretch, found.rival) / count
      and found.leader_mean == total_in(farms, stretch, first) / count
  }

  (leader, counted) = (stretch.leaders[0], farms_covered(farms, stretch))
  totals = List.filled_by(variety_count, variety => counted.sum(farm => Int(farm.yields[variety])))
  rivals = List.filled_by(variety_count, variety => Size(variety)).filter(it => it != leader)
  rival = try rivals.max_by(it => totals[it])
  if totals[rival] < totals[leader] { return none }
  Dispute {
    rival,
    rival_mean: totals[rival] / counted.size,
    leader_mean: totals[leader] / counted.size,
  }
}

// The farms that a headline counts as its leader's.
pub fn farms_covered(farms: [FarmYields], stretch: Stretch) -> List<FarmYields> {
  farms.filter(farm => stretch.from <= farm.average <= stretch.to)
}

// All that a variety gave on the farms whose averages are in a stretch.
pub spec fn total_in(farms: [FarmYields], stretch: Stretch, variety: Int) -> Int {
  covered = farms.filter(farm => stretch.from <= farm.average <= stretch.to)
  covered.sum(farm => Int(farm.yields.get(variety) else 0))
}
