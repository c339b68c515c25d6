// Which areas a plan may have, and what they show.
import server/scenarios { send_sigterm }
import ../main { refused_start, restart_on, with_server }
import ./fake_guides { people, send }
import ./fake_sensors { report }
import ../plans

with scenarios

test "the server doesn't start on a wrong area" {
  with_server(() => {
    send_sigterm()
    wrong: List<(List<Text>, Text)> = [
      (List.filled_by(51, n => plans.area_json("area-{n}", ["study"])), "50 areas"),
      ([`{"name": "upstairs", "rooms": ["study"]}`], "limit"),
      ([plans.area_json("upstairs", ["study"], limit: -1)], "limit"),
      ([plans.area_json("upstairs", [])], "has no rooms"),
      ([plans.area_json("upstairs", ["study", "landing", "study"])], "twice"),
      ([plans.area_json("upstairs", ["attic"])], "no room called"),
      ([plans.area_json("upstairs", ["outside"])], "no room called"),
      ([plans.area_json("hall", ["study"])], "already in use"),
      ([plans.area_json("outside", ["study"])], "already in use"),
      (
        [plans.area_json("upstairs", ["study"]), plans.area_json("upstairs", ["hall"])],
        "already in use",
      ),
      ([plans.area_json("Upstairs", ["study"])], "a-z"),
    ]

    for (areas, complaint) in wrong {
      expect refused_start(plans.json_with_areas(areas)).contains(complaint)
    }
  })
}

test "a plan may have 50 areas" {
  with_server(() => {
    restart_on(plans.json_with_areas(List.filled_by(50, n => plans.area_json("area-{n}", [
      "study",
    ]))))
    expect send("ann", "ROOMS").starts_with("OK 55\n")
  })
}

test "areas may overlap, and change with people inside, and each names the silent ways in" {
  with_server(() => {
    for doorway in ["front", "stairs"] { report(doorway, 1, 9, 0) }
    expect send("ann", "COUNT hall 2") == "OK was=0"
    expect send("ann", "COUNT study 3") == "OK was=0"
    restart_on(plans.json_with_areas([
      plans.upstairs_json,
      plans.area_json("stairs", ["landing", "hall"], limit: 10),
    ]))
    expect send("ann", "ROOMS") == """
      OK 7
      house people=14
      room hall people=2 silent=passage
      room kitchen people=0 silent=passage,back
      room landing people=9 limit=10 status=ok silent=study-door
      room study people=3 limit=4 status=ok silent=study-door
      area upstairs people=12 limit=12 status=full
      area stairs people=11 limit=10 status=over silent=passage,study-door
      """
  })
}

test "an area shows its rooms' pending repairs too" {
  with_server(() => {
    report("study-door", 1, 3, 0)
    expect people() == [3, 0, 0, 0, 3]
    expect send("ann", "ROOMS").ends_with("upstairs people=3 limit=12 status=ok silent=stairs")
  })
}
