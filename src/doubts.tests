import ./shortfalls { Shortfall }

const began = Moment.from_seconds(1000)

fn traffic(doorway: Size, entered: Size, left: Size, follows_gap: Bool) -> Traffic {
  Traffic { doorway, entered, left, follows_gap }
}

test "only a report that may hold older crossings explains a doubt" {
  for (after, follows_gap, explained) in [
    (0s, false, 2),
    (1999ms, false, 2),
    (2s, false, 0),
    (2s, true, 2),
    (5h, true, 2),
    (-1h, false, 0),
  ] {
    var doubt = Doubt([0], began)
    expect doubt.hear(3, traffic(0, 2, 1, follows_gap), began + after).could_explain(3) == explained
  }
}

test "people too many are explained by those who left, and no further than zero" {
  var doubt = Doubt([0], began)
  var late = doubt.hear(9, traffic(0, 9, 5, true), began + 9s)
  expect late.explain(-3) == -3 and late == LateCrossings { entered: 9, left: 2 }
}

test "a doubt is settled once each doorway has sent a report since it began" {
  var shortfall = Shortfall { people: 3, doubt: Doubt([0, 1], began) }
  shortfall.hear(traffic(0, 0, 0, false), began + 5s)
  shortfall.hear(traffic(1, 0, 0, false), began + 1s)
  expect not shortfall.doubt.is_settled()

  // Doorway 0 has caught up, so whatever it loses now happened later.
  expect shortfall.hear(traffic(0, 3, 0, true), began + 9s) == 0
  shortfall.hear(traffic(1, 0, 0, false), began + 9s)
  expect shortfall.doubt.is_settled() and shortfall.people == 3
}
