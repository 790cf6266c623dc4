// Discs, and where one keeps another from going. An offset is a sideways distance from a swarm's
// center line, and is negative on its low side.

import ./rounding { closeness, is_shorter }

// A dot that has yet to be placed.
pub data Disc { position: F64, radius: F64, priority: F64 = 0.0 }

pub fn scaled(discs: [Disc], scale: F64) -> List<Disc> {
  discs.map(disc => Disc { ..disc, radius: disc.radius * scale })
}

// The part of a disc that no other core may enter. Its radius is negative if the disc is small
// enough to hide within the tolerance.
pub data Core { position: F64, radius: F64 }

pub fn core_of(disc: Disc, tolerance: F64) -> Core {
  Core { position: disc.position, radius: disc.radius - tolerance / 2.0 }
}

pub fn Core.start(self) -> F64 { @position - @radius }
pub fn Core.end(self) -> F64 { @position + @radius }

// A disc that has its place. Its turn is its index in the order of placing.
pub data Placed { core: Core, offset: F64, turn: Size }

// A disc just touches another at the offsets low and high. Those in between are taken, unless
// they're within the margin of an end.
pub data Blocked { low: F64, high: F64, margin: F64 }

pub fn Blocked.takes(self, offset: F64) -> Bool { @low + @margin < offset < @high - @margin }

// They're near enough along the axis that they can't have the same offset.
pub fn Core.meets(self, other: Core) -> Bool {
  is_shorter((@position - other.position).abs(), @radius + other.radius)
}

// The answer means nothing unless the two cores meet.
pub fn Core.blocked_by(self, other: Placed) -> Blocked {
  reach = @radius + other.core.radius
  along = (@position - other.core.position).abs()
  across = ((reach - along) * (reach + along)).sqrt()
  Blocked { low: other.offset - across, high: other.offset + across, margin: closeness * reach }
}

// A disc keeps the swarm within its room at the offsets from lowest to highest.
pub data Window { lowest: F64, highest: F64, ties_go_low: Bool }

// Chooses between the first free offsets on each side, unless both are outside the window.
pub fn Window.nearer(self, below: F64, above: F64) -> F64? {
  if above > @highest {
    return if below < @lowest { none } else { below }
  }

  if below < @lowest { return above }
  if is_shorter(-below, above) { return below }
  if is_shorter(above, -below) { return above }
  if @ties_go_low { below } else { above }
}
