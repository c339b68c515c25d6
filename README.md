# Mansion room head counts

This server tells a mansion's guides how many people are in each room, and warns them when a fragile room has too many. Doorway sensors send it running totals over UDP, and guides connect over TCP.

Sensors sometimes miss people. When a room's count would go below zero, the server makes a *repair*, which brings the missing people along the least trusted doorways. A guide can also put a room right with a head count. At the end of the day, a closing check names the sensor that's most likely to be miscounting.

## Try it
In bash, build the server and start it on the sample floor plan:

    stet build
    export SENSOR_KEY=$(openssl rand -hex 16) token=$(openssl rand -hex 16)
    GUIDE_TOKENS=ann:$token tmp/main --plan examples/mansion.json \
      --sensors 127.0.0.1:7001 --guides 127.0.0.1:7000 --data data &

Once it says that it's listening, play the sensors. Six people come in and five go on into the study, but the sensor on the stairs only sees three. Then play a guide:

    sensor() {
      mac=$(printf %s "TOTALS $*" | openssl dgst -sha256 -hmac "$SENSOR_KEY" -r)
      printf %s "TOTALS $* ${mac%% *}" > /dev/udp/127.0.0.1/7001
    }
    sensor front 1 1 6 0; sensor stairs 1 1 3 0; sensor study-door 1 1 5 0
    sensor passage 1 1 0 0; sensor back 1 1 0 0; sleep 1

    exec 3<> /dev/tcp/127.0.0.1/7000
    printf '%s\n' "LOGIN $token" ROOMS PENDING >&3; timeout 1 cat <&3

That prints:

    OK ann
    OK 6
    house people=6
    room hall people=1
    room kitchen people=0
    room landing people=0 limit=10 status=ok
    room study people=5 limit=4 status=over
    area upstairs people=5 limit=12 status=ok
    OK 1
    pending people=2 from=hall to=landing doorway=stairs

The study is over its limit, and the server has supposed that two more people took the stairs. That repair is *pending* until the sensors have reported again, in case a datagram was only lost. To stop the server, run `kill $!`.

## The floor plan
examples/mansion.json shows the format. A plan has up to 200 rooms and 400 doorways, and every room has to be reachable from `outside`. A name, including a guide's, is 1 to 32 of `a-z`, `0-9` and `-`.

It may also list up to 50 *areas*, which may overlap. An area has a limit, and one or more of the plan's rooms, none twice. Its name can't be `outside`, a room's or another area's. It shows the sum of its rooms, and affects no count, repair or check.

The plan is read at startup. Limits and areas can change at any restart. For any other change the house has to be empty, so close it first.

## Sensors
A sensor sends one datagram at every crossing, and at least one every 10 seconds. It gets no reply.

    TOTALS doorway run sequence forward backward signature

- `forward` and `backward` are how many people it has seen in this run, going from the doorway's `from` to its `to` and the other way. Each is under 2^32.
- `run` is a number under 2^63 that it picks whenever its totals start from zero, and has never used before, such as a random one.
- `sequence` numbers the run's datagrams from 1.
- `signature` is the HMAC-SHA-256, in hex, of everything before the last space. Its key is SENSOR_KEY, which has at least 16 bytes.

Only a run's own later totals can make good its lost datagrams, so a sensor should restart as seldom as it can. A sensor that hasn't been heard for 30 seconds is *silent*.

## Guides
A request is one line, and the first has to be `LOGIN token`. GUIDE_TOKENS holds `name:token` pairs, with commas between them. The connection isn't encrypted, so keep it on the staff's own network. A listing is `OK n` and then n lines.

| Request | Reply |
|-|-|
| `ROOMS` | Lists the house total, each room, and then each area. One with a limit is `ok`, `full` or `over`. If its line ends in `silent=stairs`, that sensor on a way in or out is silent, so count the people yourself |
| `WATCH` | Lists the `ROOMS` lines that have a limit, and then sends alerts |
| `OVERS [after]` | Lists up to 100 spells over a limit, after the one with that number |
| `COUNT room people [neighbor]` | Sets the room to a head count of up to 100,000, and replies `OK was=5` with what it showed before |
| `PENDING` | Lists the repairs that lost totals may yet explain. Each is withdrawn or recorded once the sensors that bear on it have reported again |
| `REPAIRS [after]` | Lists up to 100 recorded repairs, after the one with that number. Each ends in `doorway=stairs`, or in `head-count=7 by=ann counted-at=…` |
| `CLOSE` | Says that everyone has left, and replies as `SENSORS` does |
| `SENSORS` | Lists the likeliest suspect, if any sensor has been wrong, and then each sensor's last seven checks |

A refusal is `ERR` and a word: `bad` for wrong arguments or a room that isn't a neighbor, `missing` for a name that isn't a room's, such as an area or `outside`, `entered` for a closing that someone came into, and `down` if a change may not have been saved. After `denied`, `busy` or `unknown`, the connection is closed.

### Head counts
From a `COUNT` until the next closing, the room is *protected*: a repair of another room may pass through it, but takes nobody from it. If a pending repair had already taken people from the room, the count leaves the rooms as if that had been recorded first. Those people are the room's *loans*. They stay in `PENDING`, on the same route, and lost totals can still withdraw them.

A count's repair is to or from outside, unless it names a *neighbor*, which is a room that shares a doorway with the counted one. If the study's door missed two people going in, `COUNT study 5 landing` moves them from the landing, so upstairs stays right.

That isn't a count of the landing, and doesn't protect it. A neighbor gives no more than it has, and a protected one gives nobody. One that has been counted or closed takes nobody either, until one of its own doorways reports someone. Any rest is a second repair, to or from outside. If the people turn out to have been in lost totals, the repair is taken back at both ends.

### Closing
`CLOSE` waits up to about 32 seconds for every sensor to report. It then takes whatever their totals leave in the rooms for miscounts, and sets every room to zero. If a report during that wait has someone new coming in from outside, the closing is refused and changes nothing, even if the report is late or they've left again. Send it again when the house is empty.

    suspect stairs
    sensor stairs verdict=consistently-wrong wrong=3/4 miscounts=4,0,-3,5 trust=77

A miscount of 4 means that four more people went forward, or four fewer went back, than the sensor said. The other verdicts are `unchecked`, `good`, `sometimes-wrong` and `counted-nobody`. Doorways between the same two places share one miscount and one allowance.

A sensor is only wrong if it's beyond its *allowance*: one miscount in 200 crossings, or a single one if there were at least 20. If the day can be explained with every sensor within its allowance, the check does so, with as few miscounts as it can. Otherwise it takes the explanation with the fewest of all.

### Alerts
After `WATCH`, whenever one of those lines' `status` or `silent` changes, the connection is sent the new line within a second. A change of `people` alone sends nothing, and alerts from one change come in the order of `ROOMS`.

    ALERT area upstairs people=13 limit=12 status=over

A watcher can still send any request. An alert never splits a reply, but may come between a request and its reply, as it does while a `CLOSE` waits. Another `WATCH` lists afresh. A watcher isn't disconnected for silence, and is sent `ALIVE` after 30 seconds of being sent nothing. One that stops reading may be disconnected.

### Spells
A *spell* is an unbroken time for which a room or an area showed `over`, whether or not anyone was connected. Spells are numbered from 1 as they begin, with ties in the order of `ROOMS`.

    spell 1 place=study limit=4 peak=6 from=… until=… ended=head-count
    spell 2 place=upstairs limit=12 peak=13 from=… open

`peak` is the most that it showed. `ended` is `head-count` if a `COUNT` of any room ended it, `closing` if a closing did, and `plan` if a new plan removed its place or changed its limit or its set of rooms. Otherwise it's `sensors`. Spells survive closings, restarts and crashes, and a place that's over at startup with no open spell begins one then.

## Known limits

### A crowd can be hidden
- While the disk is full or stalled, counting stops, so a new crowd raises no alert. Watchers are only told as the sensors are marked silent. Counts and spells catch up afterward.
- Totals that come after an outage can undo a head count, so count again once the sensor is back. So can a single lost datagram, with no sensor marked silent, or someone who crosses within 2 seconds of the count.
- Just after the clock is set back, new people can undo a head count, and a closing can blame a sensor that it didn't hear.
- Naming the wrong neighbor can leave that room showing too few or too many, and so hide a crowd.
- A neighbor that still shows a closing's zero takes nobody, so people whom its door missed going in are sent outside.
- Totals don't say when their people crossed. If a door miscounts while a datagram is lost, the rooms may end up differently than with nothing lost. That can happen if other people pass, a guide counts a room nearby, or a single party turns back before the totals come.
- A repair doesn't wait for a silent sensor that isn't its own room's. If that one's totals come later, and another door has miscounted meanwhile, people can stay counted twice or in the wrong room.
- A closing goes through even if people are counted, or reported moving between rooms, while it waits. It empties their rooms, and may blame good sensors.
- Alerts and spells, including their peaks, may pass over what lasts less than a second.

### A room can show too many
- A counted room may show too many until it's counted again, since no repair takes out the people whom its sensors miss leaving.
- No repair takes the people whose leaving took a room below zero, while that room's repair is pending. If another door misses them in that time, they're counted twice, as can happen to people who came in by a dead door.
- A datagram that's over 2 seconds late, with no gap before it, is taken for new people. So those that a repair stood in for are counted twice.
- A disk or a server that stalls for over 2 seconds can count people twice.
- A repair that was pending against a dead sensor can move to a good door when that sensor starts a new run, and leave people in an empty house.
- The late totals of a sensor that was silent at a closing can bring back people whom that took out, even if they balance.

### Naming a neighbor can leave too many
- Naming a neighbor that has itself been counted may leave the two rooms too high between them, since it gives nobody, and may be sent people whom its count already included. It also keeps those whom late totals show to have gone another way. Count it again, naming no neighbor.
- A count doesn't wait for its neighbor's lost totals. Those whom the neighbor seems not to have come from outside, and the two rooms stay too high between them.
- Naming a neighbor can send it people whom a recorded repair has already brought there.
- After a change of layout, a counted room can be sent people by a count next door.

### The closing check can miss a fault
- Misses in opposite directions cancel, since the check only sees what's left over in the rooms. A sensor that misses as many each way shows as `good`, and one that's stuck may show only as `counted-nobody`.
- A small fault at a quiet door can pass, if busier doors' allowances can explain it.
- Closing again, once a silent sensor is back, is a check of the others too. It shows them as `counted-nobody`, and uses up one of their seven checks.
- One start on a plan that lacks a doorway erases that sensor's checks.

### The closing check can blame a good sensor
- On a day when some sensor is beyond its allowance, a quiet door can still be blamed for busy doors' ordinary misses.
- A sensor that's silent at a closing is taken to owe whatever it could explain, even other doors' ordinary misses. It can be blamed for those at its next check.
- A good sensor can be blamed for datagrams that were lost just before it restarted, or for its late totals after another doorway is removed.
- Restart the sensors in the empty house before a new server first starts. It counts all that's in their totals, and may blame good ones if they began at different times.

### Records and storage
- Spells record what was shown, which may not be who was there. One stays even if late totals show that it was a false alarm.
- If the store's log has been cut short, the server starts on what's left, and only logs that it removed an incomplete line.
- Every report saves the whole house. On the largest plan that's several megabytes a second even when it's empty, which could wear out a flash card.

## How sure it is
`stet prove --thorough` runs the proofs, and `stet test --thorough --scripts` runs the tests.

### What is proved
The proofs cover every plan and every input, for work that runs to its end. They trust Stet's own libraries, including the one that stores the data.

- **The figures add up.** In the figures that the server works out, no room has fewer than zero people, the rooms add up to the house total, and each area is the sum of its rooms.
- **Every repair is accounted for.** A room's figure is its saved count plus the pending repairs. Whatever a report, a head count or a closing does to a saved count, beyond the people reported, is a recorded repair. Each repair is against a doorway that it goes through or a head count of its room, and a recorded one is never changed or removed.
- **No running total is lost or added twice.** A report from one of the plan's doorways is counted just when it's later than the last from its sensor's run and its totals haven't gone down, however many were lost between them. It adds only the people who are new in it.
- **A head count holds.** A room that's counted or closed keeps exactly that figure until one of its own doorways reports someone new, it's counted or closed again, or the layout changes.
- **A counted room is protected until a closing goes through.** Unless it has loans, repairs against doorways take nobody from it on balance, and a count of another room doesn't lower its saved count.
- **A head count stays local.** It's accepted just when its room exists and any neighbor is next door. If no room has loans before or after it, it changes no saved counts but those two, and the neighbor's by no more than the room's. It may still move a pending repair, and so change what other rooms show.
- **Sensors are judged only on what they reported.** A closing's miscounts never depend on repairs, head counts or trust. Counting a shared one once, they explain all that the sensors' totals leave in the rooms, and they're all zero if those balance.
- **A closing is refused just when someone was reported coming in since it began,** and it then changes nothing.
- **Strangers change no count.** After startup, a count only changes by a report whose signature was verified, or at the request of a connection whose token was accepted.
- **No crowd is left out of the alerts or the spells, whenever those are worked out.** A place that has become over gets an alert, and it has an open spell just if it's over. A spell that has ended is never changed or removed.

### What is checked as it runs
If one of these checks fails, so does that request or that batch of datagrams.

- A change is only saved if the totals and repairs that it records explain every room's count, and each repair is against its own doorway or head count.
- Every route that a repair follows has to be unbroken, and no room may have borrowed more people than it's missing. The proofs above rest on both checks.

### What is only tested
- Lost totals withdraw the repairs that stood in for them, and take back a head count's at both ends. So only tests say that no person is counted once by a repair and again by a total. With a miscount at another door, that's tested for one party that doesn't turn back.
- A repair always finds a route, takes the least trusted one, prefers the outside on a tie, and is recorded at the right time. It doesn't send back the people whose leaving showed the miss, and people who go in by the same door afterward don't cancel it.
- Confirming what a room shows changes no room, unless its own repair is pending. Tests also cover who is lent, what late totals do to loans, and what a neighbor gives while there are any.
- A closing finds an explanation within the allowances whenever there is one, and otherwise the one with the fewest miscounts. Tests also cover trust, verdicts, the suspect, when a sensor is up to date, and what it still owes after a closing or a new layout.
- Alerts and spells come within a second, and there are no other alerts. Tests also cover `ALIVE`, which silent sensors a line names, and each spell's number, peak, times and ending.
- Wrong plans, requests, signatures and tokens are refused, a stranger learns nothing, and secrets stay out of the log.
- Saved data survives a crash, and data from earlier versions is upgraded.
- The server gives the proved rules the right requests and times, and its replies list what they worked out.

## The code
- **main** starts the server. **sensors** receives datagrams, and **talk**, **protocol** and **listings** serve guides.
- **state** has the saved data, and the rules that every change has to follow.
- **house** has what's known about each room. Its rules are in src/house/, which has a file each for estimates, reports, settling, counts, lending, closings, layouts and earlier saved versions.
- **readings** follows running totals, **tally** holds the saved counts, and **doubts** tells late totals from new people.
- **shortfalls**, **open_counts** and **loans** hold what late totals may still take back. **exits** and **witnesses** follow the people who left a room without being seen to enter.
- **routes** finds a repair's route, by the costs in **repair_costs**. **closing** finds a day's miscounts, and **trust** judges the sensors.
- **crowds** works out what each room and area shows. **lookout** looks at that four times a second, for **alerts** and **spells**.

Each file's tests are beside it, and src/proofs/ has the longer proofs. The tests in src/end_to_end/ run the whole server on a simulated network and disk, src/visitors.tests simulates whole days on generated floor plans, and test/largest.py runs the built server on the largest plan.
