const opening = Moment.epoch()

fn outlooks(minutes: [u16], length: Duration) -> List<Outlook> {
  estimate(minutes, opening, opening + length).map(slot => slot.outlook)
}

test "each speaker starts half a minute after the one before has finished" {
  slots = estimate([3, 9, 3], opening, opening + 1h)
  expect slots.map(slot => slot.starts - opening) == [0s, 210s, 780s]
  expect estimate([], opening, opening + 1h).is_empty()
}

test "a speech that ends on the dot fits, and one that would start on the dot doesn't" {
  expect outlooks([3, 3, 3], 10m) == [:likely, :likely, :likely]
  expect outlooks([3, 3, 3], 9m) == [:likely, :likely, :borderline]
  expect outlooks([3, 3, 3], 7m) == [:likely, :likely, :unlikely]
  expect outlooks([3], -1m) == [:unlikely]
}
