// What the fitting decides: one scale for all the dots, and each category's share of the width.

import ../geometry { Disc }
import ../lanes { Lane }
import ../packing { Packing }

// There's a share for each category.
pub data Fit { scale: F64, shares: List<Share> }

internal fn Fit.widths(self) -> List<F64> {
  claim result.size == @shares.size

  @shares.map(share => share.width)
}

internal fn Fit.needs(self) -> List<F64> {
  claim result.size == @shares.size

  @shares.map(share => share.packed.width())
}

internal spec fn Fit.is_whole(self) -> Bool {
  every share in @shares { share.packed.is_whole() }
}

// Each category has a share, with an entry for each of its discs.
pub spec fn Fit.covers(self, categories: [List<Disc>]) -> Bool {
  @shares.size == categories.size
    and every at, share in @shares { share.packed.offsets.size == categories[at].size }
}

// The width includes any lane.
pub data Share { packed: Packing, width: F64, lane: Lane? = none }

pub spec fn Share.has_lane_if_needed(self) -> Bool { @packed.is_whole() or @lane is not none }
