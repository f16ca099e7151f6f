// The tests' own way to end a wait, which they compare with what a removal does.
pub fn without_wait(island: Island) -> Island { Island { ..island, waiting_since: none } }

test "a stored island comes back as it was, and only waits if it's red" {
  cluster = Cluster { heart: grid.middle, members: [grid.middle] }
  (fate, fated_at) = (each(Fate.all), each(none, some(Size(0)), some(Size(4))))
  record = IslandRecord { id: 0, cluster, fate, fated_at }
  island = Island.rebuilt(record) else panic("it was refused")
  expect island.record() == record
  expect island.is_waiting(8) == (fate == :doomed and fated_at == 4) and not island.is_waiting(9)
}
