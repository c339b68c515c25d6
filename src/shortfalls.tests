test "a shortfall of the first version goes on waiting for the same doorways" {
  now = Moment.epoch()
  var shortfall = ShortfallV1 { since: now, people: 3, awaited: [1] }.upgraded()
  late = Traffic { doorway: 0, entered: 2, left: 0, follows_gap: true }
  expect shortfall.hear(late, now + 9s) == 0
  expect shortfall.hear(Traffic { ..late, doorway: 1 }, now + 9s) == 2
  expect shortfall.people == 1 and shortfall.doubt.is_settled()
}
