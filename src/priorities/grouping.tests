test "tiny cores leave their size class only if their queue has many of them" {
  (tiny_count, coarse_count) = each((95, 0), (96, 96))
  cores = List.filled_by(300, i => Core {
    position: 0.01 * F64(i),
    radius: if i < tiny_count { 0.1 } else { 50.0 },
  })

  line = Lineup(cores, 1000.0)
  groups = groups_of(line, line.placeable)
  expect groups.flat_map(group => group.members).sorted() == line.placeable
  expect groups.filter(group => group.kind is :coarse(_)).sum(group => group.members.size)
    == coarse_count
}
