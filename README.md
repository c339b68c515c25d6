# Mansion room head counts

A server that tells a mansion's guides how many people are in each room. Doorway sensors send it running totals over UDP. When a room's count would go below zero, it makes up the difference along the least trusted doorways. Guides connect over TCP to read the rooms, be warned of crowds, give head counts, and run the closing check, which names the sensor that's most likely to be miscounting.

## Try it
In bash, build the server and start it on the sample floor plan:

    stet build
    export SENSOR_KEY=$(openssl rand -hex 16) token=$(openssl rand -hex 16)
    GUIDE_TOKENS=ann:$token tmp/main --plan examples/mansion.json \
      --sensors 127.0.0.1:7001 --guides 127.0.0.1:7000 --data data &

Once it says that it's listening, play the sensors. Six people come in and five go on into the study, but the sensor on the stairs only sees three. Then play a guide:

    sensor() {
      mac=$(printf %s "TOTALS $*" | openssl dgst -sha256 -hmac "$SENSOR_KEY" -r)
      printf %s "TOTALS $* ${mac%% *}" > /dev/udp/127.0.0.1/7001
    }
    sensor front 1 1 6 0; sensor stairs 1 1 3 0; sensor study-door 1 1 5 0
    sensor passage 1 1 0 0; sensor back 1 1 0 0; sleep 1

    exec 3<> /dev/tcp/127.0.0.1/7000
    printf '%s\n' "LOGIN $token" ROOMS PENDING >&3; timeout 1 cat <&3

That prints:

    OK ann
    OK 6
    house people=6
    room hall people=1
    room kitchen people=0
    room landing people=0 limit=10 status=ok
    room study people=5 limit=4 status=over
    area upstairs people=5 limit=12 status=ok
    OK 1
    pending people=2 from=hall to=landing doorway=stairs

## The floor plan
examples/mansion.json shows the format. A plan has up to 200 rooms and 400 doorways, and every room has to be reachable from `outside`. A name, including a guide's, is 1 to 32 of `a-z`, `0-9` and `-`.

It may also list up to 50 *areas*, which may overlap. An area has a limit, and one or more of the plan's rooms, none twice. Its name can't be `outside`, a room's or another area's. It shows the sum of its rooms, and affects no count, repair or check.

The plan is read at startup. Limits and areas can change at any restart. For any other change the house has to be empty, so close it first.

## Sensors
A sensor sends one datagram at every crossing, and at least one every 10 seconds. It gets no reply.

    TOTALS doorway run sequence forward backward signature

- `forward` and `backward` are how many people it has seen in this run, going from the doorway's `from` to its `to` and the other way. Each is under 2^32.
- `run` is a number under 2^63 that it picks whenever its totals start from zero, and has never used before, such as a random one.
- `sequence` numbers the run's datagrams from 1.
- `signature` is the HMAC-SHA-256, in hex, of everything before the last space. Its key is SENSOR_KEY, which has at least 16 bytes.

Only a run's own later totals can make good its lost datagrams, so a sensor should restart as seldom as it can. A sensor that hasn't been heard for 30 seconds is *silent*.

## Guides
A request is one line, and the first has to be `LOGIN token`. GUIDE_TOKENS holds `name:token` pairs, with commas between them. The connection isn't encrypted, so keep it on the staff's own network. A listing is `OK n` and then n lines.

| Request | Reply |
|-|-|
| `ROOMS` | The house total, each room, and then each area. One with a limit is `ok`, `full` or `over`. If its line ends in `silent=stairs`, that sensor on a way in or out is silent, so count the people yourself |
| `WATCH` | The `ROOMS` lines that have a limit. Alerts follow, as below |
| `OVERS [after]` | Up to 100 spells, after the one with that number |
| `COUNT room people` | Sets the room to a head count of up to 100,000, and replies `OK was=5` with what it showed before |
| `COUNT room people neighbor` | The same, and says which room next door the difference came from or went to, as below |
| `PENDING` | The repairs that lost totals may yet explain. Each is withdrawn or recorded once its room's sensors have reported again, and any others that could change its route and aren't silent |
| `REPAIRS [after]` | Up to 100 recorded repairs, after the one with that number. Each ends in `doorway=stairs`, or in `head-count=7 by=ann counted-at=…` |
| `CLOSE` | Says that everyone has left. It waits up to about 32 seconds for every sensor to report, checks them, sets every room to zero, and replies as `SENSORS` does. If someone comes in meanwhile, it replies `ERR entered` |
| `SENSORS` | The likeliest suspect, if any sensor has been wrong, and then each sensor's last seven checks |

    suspect stairs
    sensor stairs verdict=consistently-wrong wrong=3/4 miscounts=4,0,-3,5 trust=77

A miscount of 4 means that four more people went forward, or four fewer went back, than the sensor said. The other verdicts are `unchecked`, `good`, `sometimes-wrong` and `counted-nobody`. Doorways between the same two places share one miscount and one allowance.

A sensor is only wrong if it's beyond its *allowance*: one miscount in 200 crossings, or a single one if there were at least 20. If the day can be explained with every sensor within its allowance, the check does so, with as few miscounts as it can. Otherwise it takes the explanation with the fewest of all.

From a `COUNT` until the next closing, the room is *protected*: a repair of another room may pass through it, but takes nobody from it. The repair takes the least trusted route that's left, from outside if need be.

If another room's pending repair had already taken people from the room, the count leaves the rooms as if that had been recorded first. So confirming what a room shows changes nothing, unless its own repair is pending. The people who were taken are the room's *loans*. They stay in `PENDING`, on the same route, and lost totals can still withdraw them.

A count's repair is to or from outside, unless it names a *neighbor*, which is another room that shares a doorway with the counted one. If the study's door missed two people going in, `COUNT study 5 landing` moves them from the landing, so upstairs stays right:

    repair 1 at=… people=2 from=landing to=study head-count=5 by=ann counted-at=…

That isn't a count of the landing, and doesn't protect it. A neighbor gives no more than it has, and a protected one gives nobody. One that has been counted or closed takes nobody either, until one of its own doorways reports someone. Any rest is a second repair, to or from outside. If the people turn out to have been in lost totals, the repair is taken back at both ends.

A closing is refused if any report that's counted during its wait has someone new coming in from outside, even if the report is late or they've left again. It then checks no sensor, empties no room and records no repair, so send `CLOSE` again when the house is empty. People who leave, or move between rooms, don't stop it.

A refusal is `ERR` and a word: `bad` for wrong arguments or a room that isn't a neighbor, `missing` for a name that isn't a room's, such as an area or `outside`, `entered` for a closing that someone came into, and `down` if a change may not have been saved. After `denied`, `busy` or `unknown`, the connection is closed.

### Alerts
After `WATCH`, whenever one of those lines' `status` or `silent` changes, the connection is sent the new line within a second. A change of `people` alone sends nothing, and alerts from one change come in the order of `ROOMS`.

    ALERT area upstairs people=13 limit=12 status=over

A watcher can still send any request. An alert never splits a reply, but may come between a request and its reply, as it does while a `CLOSE` waits. Another `WATCH` lists afresh. A watcher isn't disconnected for silence, and is sent `ALIVE` after 30 seconds of being sent nothing. One that stops reading may be disconnected.

### Spells
A *spell* is an unbroken time for which a room or an area showed `over`, whether or not anyone was connected. Spells are numbered from 1 as they begin, with ties in the order of `ROOMS`.

    spell 1 place=study limit=4 peak=6 from=… until=… ended=head-count
    spell 2 place=upstairs limit=12 peak=13 from=… open

`peak` is the most that it showed. `ended` is `head-count` if a `COUNT` of any room ended it, `closing` if a closing did, and `plan` if a new plan removed its place or changed its limit or its set of rooms. Otherwise it's `sensors`. Spells survive closings, restarts and crashes, and a place that's over at startup with no open spell begins one then.

## Known limits
- Alerts and spells, including their peaks, may pass over what lasts less than a second.
- Spells record what was shown, which may not be who was there. One stays even if late totals show that it was a false alarm.
- While the disk is full or stalled, counting stops, so a new crowd raises no alert. Watchers are only told as the sensors are marked silent. Counts and spells catch up afterward.
- A disk or a server that stalls for over 2 seconds can count people twice.
- Just after the clock is set back, new people can undo a head count, and a closing can blame a sensor that it didn't hear.
- A repair doesn't wait for a silent sensor that isn't its own room's. If that one's totals come later, and another door has miscounted meanwhile, people can stay counted twice or in the wrong room.
- Totals don't say when their people crossed. If a door miscounts while a datagram is lost, the rooms may end up differently than with nothing lost. That can happen if other people pass, a guide counts a room nearby, or a single party turns back before the totals come.
- A repair that was pending against a dead sensor can move to a good door when that sensor starts a new run, and leave people in an empty house.
- No repair takes the people whose leaving made a room short, while that room's repair is pending. If another door misses them in that time, they're counted twice.
- A counted room may show too many until it's counted again, since no repair takes out the people whom its sensors miss leaving.
- Naming a neighbor that has itself been counted may leave their floor too high, since it gives nobody, and may be sent people whom its count already included. It also keeps those whom late totals show to have gone another way. Count it again, naming no neighbor.
- Naming the wrong neighbor can leave that room showing too few or too many, and so hide a crowd.
- A neighbor that still shows a closing's zero takes nobody, so people whom its door missed going in are sent outside.
- A count doesn't wait for its neighbor's lost totals. Those whom the neighbor seems not to have come from outside, and their floor stays too high.
- Naming a neighbor can send it people whom a recorded repair has already brought there.
- After a change of layout, a counted room can be sent people by a count next door.
- A closing goes through even if people are counted, or reported moving between rooms, while it waits. It empties their rooms, and may blame good sensors.
- Closing again, once a silent sensor is back, is a check of the others too. It shows them as `counted-nobody`, and uses up one of their seven checks.
- One start on a plan that lacks a doorway erases that sensor's checks.
- A small fault at a quiet door can pass, if busier doors' allowances can explain it.
- On a day when some sensor is beyond its allowance, a quiet door can still be blamed for busy doors' ordinary misses.
- A sensor that's silent at a closing is taken to owe whatever it could explain, even other doors' ordinary misses. It can be blamed for those at its next check.
- Misses in opposite directions cancel, since the check only sees what's left over in the rooms. A sensor that misses as many each way shows as `good`, and one that's stuck may show only as `counted-nobody`.
- Totals that come after an outage can undo a head count, so count again once the sensor is back. So can a single lost datagram, with no sensor marked silent, or someone who crosses within 2 seconds of the count.
- The late totals of a sensor that was silent at a closing can bring back people whom that took out, even if they balance.
- Restart the sensors in the empty house before a new server first starts. It counts all that's in their totals, and may blame good ones if they began at different times.
- A good sensor can be blamed for datagrams that were lost just before it restarted, or for its late totals after another doorway is removed.
- A datagram that's over 2 seconds late, with no gap before it, is taken for new people. So those that a repair stood in for are counted twice.
- If the store's log has been cut short, the server starts on what's left, and only logs that it removed an incomplete line.
- Every report saves the whole house. On the largest plan that's several megabytes a second even when it's empty, which could wear out a flash card.

## How sure it is
The numbers are those of the rules in NOTES.md. A proof covers every plan and every input, for calls that return. It takes the claims of Stet's own libraries as given, and trusts the store to keep rows.

A room's *saved count* is its sensors' totals plus the recorded repairs. A room is *short* while it waits for a repair, because more people left it than were seen to enter. Guides are shown the *estimate*, which is the saved counts plus the pending repairs. A proof about saved counts doesn't cover what's shown: a count of one room can move a pending repair, and so change what other rooms show. A room *has loans* until they've been recorded or withdrawn, and no late totals can bear on them.

**Proved**
- **1 and 2.** In every estimate, no room has fewer than zero people, and the rooms add up to the house total. While no room is short or has loans, each has exactly its saved count.
- **3.** An estimate differs from the saved counts by just its pending repairs. Whatever a report, a head count or a closing does to a room, beyond the people reported, is in the record of repairs. Each repair that the house makes is against a doorway that joins its two places, or a head count of its own room. No change alters or removes a recorded repair.
- **4.** A report is counted if it's later than the last from its doorway's run and its totals haven't gone down, however many were lost. It moves just its new people between that doorway's two places, and comes with no repair unless one of those was waiting on a head count, or some room was short or had loans. Any other report changes nothing, and none in a batch is skipped. No change forgets a run's totals or sets them back.
- **5.** A room that's counted, or closed, is estimated at exactly that count until one of its own doorways reports someone new, it's counted or closed again, or the layout changes. That holds whichever neighbor was named, whatever is reported, counted or repaired elsewhere, and across a change of limits. A change of layout needs every saved count to be zero, and leaves them so.
- **5, protection.** A guide's count protects its room until a closing goes through. No report, count of another room or new plan ends that, if the room keeps its name. A protected room shows its saved count, less its loans, plus its own pending repair, and recording a doorway's repair never lowers its saved count by more than it had lent. While it has no loans:
  - Repairs against doorways, pending or recorded, take nobody from it on balance.
  - Its saved count isn't lowered by a count that names it as the neighbor, or by a report from a doorway that isn't its own.
  - Once its own count has stopped waiting for late totals, no report lowers its saved count by more than the people who left it.
- **Neighbors.** A count is accepted just when its room exists and any neighbor is a room next door, and otherwise changes nothing. If no room has loans before or after it:
  - It changes no saved count but its room's and that neighbor's.
  - The neighbor gives or takes no more than the difference between the head count and the room's saved count. If the room is short, that isn't the difference from what it showed, and may even go the other way.
  - It gives no more than its saved count, plus what its own pending repair brings it.
  - It covers the whole difference, unless it has too few, or has been counted or closed as described above. It may also cover less if it holds people whose leaving made a room short, or whom late totals couldn't take back. Keeping track of those people is only tested.
- **6.** A sensor's *account* is what it has reported or owes since its last check. A report adds just its own people to its own sensor's account, and repairs and head counts add nothing. A closing's miscounts explain all that the accounts leave in the rooms, counting once a miscount that twin doorways share. They're all zero if the accounts balance. They depend only on the plan, the accounts and which sensors are up to date, and never on repairs, head counts or trust.
- **7.** After startup, the saved data only changes by a report whose signature was verified, at the request of a connection whose token was accepted, or on the timer that keeps the spells. The function that the timer saves with changes nothing but spells.
- **9.** A closing is refused just when a report that was counted since it began had someone new coming in from outside. It then changes nothing.
- **10.** In the figures that `ROOMS`, alerts and spells are made from, each area has the sum of its rooms.
- **11, in part.** Each time that the spells are brought up to date, a place has one open spell if it's over, and none otherwise. An open one either keeps its number and its start, with a peak that's no lower, or is handed over to be recorded as ended. When a watcher's alerts are worked out, no place that has become over is left out.
- **12.** No change alters or removes a spell that has ended.
- **Routes.** Every room of a plan can be reached from outside, and whenever a place is short, another has people to spare. A repair brings a short room up to exactly its *minimum*, the fewest that it may show, and leaves no other room with more than it had.

**Checked as it runs**
- A change isn't saved unless each room's count differs by just the totals and repairs that it saves, and each of those repairs is against its own doorway or its own room's head count. The other end of a count's repair has to be the outside, or a neighbor that was named. That also covers code that's added later.
- The search for a route is a library's, and isn't proved. Each route is checked to be unbroken, and the proofs above rest on that check. A bad route, or none, would fail that request or that batch of datagrams.
- Each estimate checks that every loan's route is unbroken, and that no room has borrowed more than it's short of. The proofs of what a room shows rest on those checks.

**Only tested**
- That lost totals withdraw the repairs that stood in for them, and take back a head count's. So the proof of rule 4 says that no total is counted twice, and only tests say that no person is counted once by a repair and again by a total, within that rule's 2 seconds. It's proved that they take back no more of a room's own repairs than the people they bring into it, and likewise of what a count next door sent to it, but not that each room is told the right direction.
- That lost totals undo a named repair at the neighbor's end too, and that people who are sent to a short neighbor take the place of its pending repair.
- That a lost datagram is made good while another door miscounts, which is tested for one party at a time, and when a repair stops waiting.
- That people who go in never explain those whom the same run saw come out.
- Rule 14, and that a count leaves the rooms as if a pending repair had been recorded. Also who is lent, what a neighbor gives while there are loans, and what late totals do to a room with loans once its own doorways have reported someone.
- When a sensor is up to date, including just after it restarts or the clock is set back, and what it still owes after a closing or a change of layout.
- Which rooms are protected in data from an earlier version, and who there made each room short.
- What a room's minimum is: zero, or more for the people who have come since it went short, or whose leaving made another room short, for as long as that one is.
- That the search always finds a route, that it's the least trusted, how a tie is broken (rule 13), and that a closing's explanation has the fewest miscounts and is shared by twin doorways.
- Rule 8: that a closing finds an explanation within the allowances whenever there is one.
- Trust, verdicts and the suspect, and that twin doorways are found wrong together.
- The rest of rule 11: that alerts are sent and spells are brought up to date within a second, and that there are no other alerts. Also `ALIVE`, a spell's number, peak, times and `ended`, and which spells a new plan ends.
- That wrong areas are refused, and which silent doorways a line names.
- That the server gives the proved functions the right request, neighbor and time, notes which reports came before a closing began, and saves and lists no repairs but theirs. Also that `ROOMS` lists the estimate's own rooms and total.
- Parsing, the text of replies, that the right signatures and tokens are accepted and others refused, that a stranger learns nothing, that secrets stay out of the log, and recovery from crashes.

src/visitors.tests simulates whole days on generated floor plans, with a bad network and sensors that restart. src/main.tests runs the server on a simulated network and disk, and test/largest.py runs the built one on the largest plan.

## The code
- **main** starts the server. **sensors** receives datagrams, and **talk**, **protocol** and **listings** serve guides.
- **state** has the saved data and its rules, and **house** has the rules for counts. **loans** and **house_loans** keep a pending repair in place when a room that it took people from is counted. **house_versions** reads its earlier saved forms.
- **readings** follows running totals, **tally** holds the counts, and **doubts** tells lost totals from miscounts. **exits** knows which sensor reported the people whose leaving made a room short, and **witnesses** follows where they go.
- **crowds** works out what each room and area shows. **lookout** looks at that four times a second, for **alerts** and **spells**.
- **routes** finds the way for a repair, **closing** finds a day's miscounts, and **trust** judges the sensors.
- src/proofs/ has the longer proofs about closings.
