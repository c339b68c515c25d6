test "an open count of the first version keeps the outside's part, and each neighbor's" {
  count = HeadCount { guide: "ann", at: Moment.epoch(), people: 5 }
  doubt = Doubt([1], count.at)
  var shares = Map<Name, Share>()
  shares["landing"] = Share { in_doubt: 4 }
  expect OpenCountV1 { count, doubt: Shortfall { people: -3, doubt }, shares }.upgraded()
    == OpenCount { count, doubt, from_outside: -3, shares }
}
