import sim
import tasks

// The first two reach -1 halfway, but only after they've been 1. The modulus 15 isn't prime.
test "a root that isn't primitive panics, and doesn't give a wrong panel" {
  sim.allow_panics(3)
  (prime, root): (u64, u64) = each((7, 6), (199, 198), (7, 2), (15, 3))
  panel = Panel { prime, root }
  expect tasks.isolated(() => panel.depths()) fails tasks.StopReport { .. }
  expect tasks.isolated(() => panel.cut_depths(9)) fails tasks.StopReport { .. }
  expect tasks.isolated(() => panel.map_singly(depth => depth)) fails tasks.StopReport { .. }
}

// A panel that's too large for vectors takes 8 GB, so this sends small ones the same way.
test "going a well at a time gives the same depths as vectors do" {
  panel = Panel.near(each(1..100))
  expect panel.map_singly(depth => depth) == panel.depths()
}
