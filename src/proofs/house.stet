// Rules about whole closings. Nothing calls these functions, which are here to be proved.
part of house

// Whether two sensors have reported the same since their last checks.
spec fn have_reported_alike(a: Sensor, b: Sensor) -> Bool {
  a.net_forward == b.net_forward
    and a.crossings == b.crossings
    and a.caught_up_at() == b.caught_up_at()
}

// **Repairs, head counts and trust can't change a closing check.** Take two houses whose sensors
// have reported the same, whatever their counts, doubts and earlier checks. A closing gives each
// sensor the same miscount in both, or checks it in neither, and leaves it the same account.
pub fn blames_only_reports(
  one: House,
  other: House,
  guide: Str,
  emptied: Moment,
  now: Moment,
) -> ProofOnly<Bool> {
  proved require one.plan == other.plan
  proved require every index, sensor in one.sensors {
    have_reported_alike(sensor, other.sensors[index])
  }

  claim result

  var a = copy one, b = copy other
  _ = a.close(guide, emptied, now)
  _ = b.close(guide, emptied, now)
  prove accounts_of(one.sensors, emptied, now) == accounts_of(other.sensors, emptied, now)
  proof_only(
    every index,
    sensor in a.sensors {
      twin = b.sensors[index]
      is_unchecked =
        sensor.checks == one.sensors[index].checks and twin.checks == other.sensors[index].checks
      sensor.net_forward == twin.net_forward
        and (is_unchecked or sensor.checks.last() == twin.checks.last())
    },
  )
}

// **Sensors whose totals balance are never blamed,** and none is left owing anyone.
pub fn spares_good_sensors(
  house: House,
  guide: Str,
  emptied: Moment,
  now: Moment,
) -> ProofOnly<Bool> {
  proved require every room in 0..house.plan.rooms.size {
    house.plan.gain(room, house.sensors.map(sensor => sensor.net_forward)) == 0
  }

  claim result

  var closed = copy house
  _ = closed.close(guide, emptied, now)
  prove accounts_of(house.sensors, emptied, now).map(account => account.net_forward)
    == house.sensors.map(sensor => sensor.net_forward)
  proof_only(
    closed.sensors == house.sensors or every index,
    sensor in closed.sensors {
      sensor.net_forward == 0
        and (sensor.checks == house.sensors[index].checks or sensor.checks.last()?.miscount == 0)
    },
  )
}
