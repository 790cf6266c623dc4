// Pins layouts that have priorities, bit for bit, so that work on their speed can't move a dot.
//
// Where two dots in the way end at the same place but for rounding, the one that a search comes to
// first decides the last bit. Values in tenths give many such places.
import random
import swarm { Layout, Observation }

fn checksum(layout: Layout) -> u64 {
  var sum = layout.scale.bits()
  for dot in layout.swarms.flat_map(group => group.dots) {
    for part in [u64(dot.observation), dot.across.bits()] {
      sum = (sum.rotate_left(23) ^ part) *% 0x9e37_79b9_7f4a_7c15
    }
  }

  sum
}

fn checksum_of(count: Size, tenths: Int, radii: [F64], width: F64) -> u64 {
  var rng = random.new(1)
  observations = List.filled_by(count, _ => Observation {
    position: 0.1 * F64(rng.below(tenths)),
    radius: radii[rng.below(radii.size)],
    priority: rng.float(),
  })

  checksum(swarm.lay_out(observations, width))
}

test "a crowd keeps its pinned layout" {
  expect checksum_of(5000, 100, [0.3], 60.0) == 0x74bf_7764_465c_3627
}

test "dots that each meet only a few keep their pinned layout" {
  expect checksum_of(5000, 4000, [0.3], 60.0) == 0x377d_27e7_60e3_4400
}

test "a few large dots among sparse small ones keep their pinned layout" {
  expect checksum_of(5000, 4000, List.filled(200, 0.3) + [2.0, 9.0], 20.0) == 0x5351_c25b_4013_b8b1
}

test "small dots among a crowd of large ones keep their pinned layout" {
  expect checksum_of(20_000, 200, [0.14, 0.14, 20.0, 20.0, 20.0], 70.0) == 0x464b_bce7_f5f9_6c18
}

test "dots of many sizes keep their pinned layout" {
  expect checksum_of(10_000, 600, [0.0, 0.01, 0.1, 0.3, 0.3, 1.0, 3.0, 10.0, 99.0], 70.0)
    == 0x89ca_1d32_9ed0_ed28
}

test "dots of more sizes than get lists of their own keep their pinned layout" {
  radii = List.filled_by(120, i => 20.0 * F64(0.5).powi(i)) + List.filled(30, 0.03)
  expect checksum_of(10_000, 100, radii, 70.0) == 0xd839_007d_cffc_a400
}
