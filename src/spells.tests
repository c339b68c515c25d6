import ./plans { name_of }

const start = Moment.epoch()

// Places called a, b, c and so on, which each have a limit of 4.
fn showing(people: [Int]) -> List<Crowd> {
  List.filled_by(people.size, index => Crowd {
    kind: :room,
    name: name_of("abcdef"[index..index + 1]),
    people: people[index],
    limit: 4,
    silent: [],
  })
}

test "a spell lasts while its place is over, and keeps the most that it showed" {
  var spells = Spells()
  for second, people in [4, 5, 7, 6] {
    expect spells.follow(showing([people]), start + 1s * second).is_empty()
  }

  expect spells.follow(showing([4]), start + 9s)
    == [Spell { number: 1, place: "a", limit: 4, peak: 7, from: start + 1s }]
  expect spells.open.is_empty()
}

test "spells are numbered as they begin, with ties in the places' order" {
  var spells = Spells()
  for people in [[0, 5, 0], [5, 5, 5], [5, 0, 5], [5, 5, 5]] {
    _ = spells.follow(showing(people), start)
  }

  expect spells.open.map((place, spell) => "{place}={spell.number}") == ["a=2", "b=4", "c=3"]
}

test "a place with no limit has no spell" {
  expect not Spells().are_behind([Crowd { ..showing([1000])[0], limit: none }])
}

test "the spells are only behind if one should begin, end or have a higher peak" {
  var spells = Spells()
  _ = spells.follow(showing([6, 0]), start)
  expect not spells.are_behind(showing(each([6, 0], [5, 4])))
  expect spells.are_behind(showing(each([6, 5], [4, 0], [7, 0])))
}
