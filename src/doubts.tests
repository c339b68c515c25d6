const began = Moment.from_seconds(1000)

fn traffic(doorway: Size, entered: Size, left: Size, follows_gap: Bool) -> Traffic {
  Traffic { doorway, entered, left, follows_gap }
}

test "only a report that may hold older crossings explains a doubt" {
  for (after, follows_gap, explained) in [
    (0s, false, 2),
    (1999ms, false, 2),
    (2s, false, 0),
    (2s, true, 2),
    (5h, true, 2),
    (-1h, false, 0),
  ] {
    var doubt = Doubt(3, [0], began)
    expect doubt.hear(traffic(0, 2, 1, follows_gap), began + after) == explained
  }
}

test "people too many are explained by those who left, and no further than zero" {
  var doubt = Doubt(-3, [0], began)
  expect doubt.hear(traffic(0, 9, 5, true), began + 9s) == -3 and doubt.people == 0
}

test "a doubt is settled once each doorway has sent a report since it began" {
  var doubt = Doubt(3, [0, 1], began)
  _ = doubt.hear(traffic(0, 0, 0, false), began + 5s)
  _ = doubt.hear(traffic(1, 0, 0, false), began + 1s)
  expect not doubt.is_settled()

  // Doorway 0 has caught up, so whatever it loses now happened later.
  expect doubt.hear(traffic(0, 3, 0, true), began + 9s) == 0
  _ = doubt.hear(traffic(1, 0, 0, false), began + 9s)
  expect doubt.is_settled() and doubt.people == 3
}
