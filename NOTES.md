# Notes

## Rules that must always hold
1. No room shows fewer than zero people.
2. The rooms add up to the house total.
3. Every repair is recorded against a doorway or a head count, and the record is never rewritten.
4. Within the limits that README.md gives, a lost datagram is made good by that sensor's next running total, even if another door has miscounted meanwhile, and nobody is counted twice because a datagram was repeated, or late by up to 2 seconds.
5. A room shows what a guide counted there until one of its own doorways reports someone. Once a guide has counted a room, no repair of another room lowers it until the house is closed.
6. The closing check blames a sensor only for what the sensors reported, and never for the server's own guesses.
7. Only the house's sensors and guides can change a count.
8. If every sensor reports at a closing and is within its allowance, none is found wrong.
9. A closing never goes through if someone was reported coming in while it waited.
10. An area always shows the sum of what its rooms show.
11. Once a place has shown `over` for a second, that's the last status that every connected watcher was sent for it, and it has exactly one open spell.
12. A spell that has ended is never changed or removed.
13. Where routes tie in trust, a repair takes people from outside before any room.
14. Confirming what a room shows leaves every room as it was, unless that room is itself short.

## Other rules

### Sensors
- A report whose totals have gone down within a run is dropped and logged, and doesn't count as hearing from that sensor.
- For 2 seconds after a run is first heard, totals from an older one may still arrive. So the sensor's reports in that time don't bring it up to date, for a repair, a head count or a closing, and its next one does.
- A sensor is also silent while the clock is set back to more than 30 seconds before its last report.

### Repairs
A room is *short* while it waits for a repair, because more people left it than were seen to enter.
- A repair takes the route whose doorways' trust adds up to least. A sensor's trust is 1 + 999 / (1 + the people it miscounted in its last seven checks), rounded down, and 0 while it's silent. On a tie, the outside (rule 13) and then rooms with no limit give first, however long the routes are. A tie that's left goes by the rooms on the way, and then by the plan's order.
- While a room is short, no room's repair takes the people whose leaving made it so, and a count of the short room leaves them in the neighbor that it names. A count of the room that they're in may send them anywhere. They're taken to be the first to leave each room or, if their totals follow a gap, the first who have left it since that sensor's last report.
- A repair waits for its own room's sensors even if they're silent. It also waits for those of each room that it takes people from, or would if it had any, and for those that could show that it's taking back people who made a room short, unless these are silent.
- A head count of a short room takes the place of its pending repair, which gives back the people that it had taken from other rooms.

### Late totals
Crossings are *late*, and so may be older than a shortfall or a head count, if they arrive within 2 seconds of it, or after a gap in their sensor's sequence and no later than the report that brings it up to date.
- Late crossings take back as much of a head count's repair as they could explain, even if it had corrected a real miscount. That's recorded as a further repair against the same count. Only the people left over can explain the room's shortfall.
- A counted room keeps the other people whom late totals bring into it, though they may have gone on unseen before its count, unless a pending repair had taken people from it when it was counted.
- Within a run, people whom a doorway reports going in never explain those whom it had already reported coming out, even once a head count has taken the place of that shortfall. They may explain those who left by another doorway up to 2 seconds before.

### Head counts
- A room's protection lasts through a restart, and through a change of layout if the room keeps its name. A closing's own zeros don't start it. In data that was saved before rooms were protected, a room is protected just if it still shows or awaits late totals for a count above zero, or was counted during a shortfall that's still pending.
- A neighbor can give the people that its own pending repair brings it, and those that another room's had taken from it, which then finds another route. To a room with loans, it gives no more than it shows. People who are sent to a short neighbor take the place of its pending repair, unless it has borrowed from the counted room.
- Late totals of a doorway to the neighbor take back the neighbor's part first. If it's protected, they only take back people whom the same report brings into it. Those of another doorway take back the outside's part first, and then the neighbor's as far as a count could move it, with the outside standing in for any rest.
- Each part lasts through further counts of the same room, which don't send a neighbor again the people that it had to keep. If the neighbor is counted meanwhile, its own count waits for those totals, and each room's part is then taken back to or from outside.

### Loans
A room's *loans* are the people that another room's pending repair had taken from it when it was counted.
- Loans stay pending until every sensor that isn't silent has reported too, and only lost totals can move them. The room may then also lend the people that those totals bring it. The rest of that repair doesn't take the people whom the count sent next door.
- A room isn't given back a loan that's withdrawn, unless it has reported those people leaving. They go where its count would have sent them, or outside if a count of the short room ended the loan. If lost totals show that the short room's people came from elsewhere, whatever the lender's count had added to make up for its loan is taken back.

### Closings
- A closing is refused as soon as someone is reported coming in, without waiting for the other sensors.
- A closing is no check of the sensors if none of those that reported has counted anyone since its last check.
- A sensor that isn't up to date at a closing isn't judged then, and only its late totals can take back that closing's repairs. It explains all that it can, with no limit, and its next check covers both days. What it explained then counts as its own miscount, for rule 8 too, unless its late totals bring those people.
- The allowance of doorways between the same two places goes by all of their crossings, and either all are blamed or none is.
- A sensor is consistently wrong if it was wrong at three or more of its last seven checks. The suspect is such a sensor if there is one, and then the one that miscounted the most people. A tie names them all.

### Plans, spells and connections
- After a change of layout, a doorway that keeps its name keeps its checks. If it joins the same places too, totals that it owed at the last closing are still taken as late. But if one that's removed or moved has reported or owes anyone, on balance, since its last check, then every sensor's next check starts from the change.
- An area may have a doorway's name, and its limit may be 0, as a room's may. The order of its rooms means nothing.
- A spell's times are those at which the server noticed, so the time that it was off counts toward an open one. If the place no longer shows `over` at startup, its spell ends then with `ended=sensors`.
- Any guide may use every command. One that isn't watching is disconnected after an hour of silence.
- A watcher that stops reading is disconnected once a write has waited for a minute, though its `COUNT` or `CLOSE` goes on. If it reads again before that, it skips ahead to each place's latest line.
