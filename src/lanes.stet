// The size and place of the markers' lane, which is a strip along the high side of a band. Only a
// swarm that can't squeeze into its band has one.

import ../swarm { Band }
import ./geometry { Disc }
import ./rounding { rounding_slack }

// Markers may have a radius of 0, and their lane then has no width.
pub data Lane { marker_radius: F64 }

// The lane takes at most half of the band. If that leaves no room for any disc, the markers shrink
// until the smallest fits, unless that would take them below half of their size.
pub fn Lane.new(discs: [Disc], band_width: F64, marker_radius: F64) -> Lane {
  full = Lane { marker_radius: min(marker_radius, band_width / 4.0) }
  half = Lane { marker_radius: full.marker_radius / 2.0 }
  smallest = discs.min_by(disc => disc.radius)?.radius else return full
  if full.room_beside(band_width) < 2.0 * smallest <= half.room_beside(band_width) {
    Lane { marker_radius: max(band_width / 2.0 - smallest, half.marker_radius) }
  } else {
    full
  }
}

pub fn Lane.width(self) -> F64 { 2.0 * @marker_radius }

pub fn Lane.low_edge(self, band: Band) -> F64 { band.high - @width() }
pub fn Lane.middle(self, band: Band) -> F64 { band.high - @marker_radius }

// The width that's left to pack the discs in.
pub fn Lane.room_beside(self, band_width: F64) -> F64 { (band_width - @width()) * rounding_slack }
