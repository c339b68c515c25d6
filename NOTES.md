# Notes

## Open questions
- Should a counted room keep people whom lost totals bring into it, if they may have gone on unseen before its count? Rules 4 and 5 clash there, since they may as well have come after it. Today rule 5 wins, and it keeps them, unless a pending repair had taken people from it when it was counted.
- May one room's repair take the people whose leaving made another room short? Today it may not. So people who came in by a dead door are doubled if a second door misses them.

## Rules that must always hold
1. No room shows fewer than zero people.
2. The rooms add up to the house total.
3. Every repair is recorded against a doorway or a head count, and the record is never rewritten.
4. A lost datagram is made good by that sensor's next running total, even if another door has miscounted meanwhile, and nobody is counted twice because a datagram was repeated, or late by up to 2 seconds. One that's later, with no gap before it, is taken for new people, so those that a repair stood in for are counted twice.
5. A room shows what a guide counted there until one of its own doorways reports someone. Once a guide has counted a room, no repair of another room lowers it until the house is closed.
6. The closing check blames a sensor only for what the sensors reported, and never for the server's own guesses.
7. Only the house's sensors and guides can change a count.
8. If every sensor reports at a closing and is within its allowance, none is found wrong.
9. A closing never goes through if someone was reported coming in while it waited.
10. An area always shows the sum of what its rooms show.
11. Once a place has shown `over` for a second, that's the last status that every connected watcher was sent for it, and it has exactly one open spell.
12. A spell that has ended is never changed or removed.
13. Where routes tie in trust, a repair takes people from outside before any room.
14. Confirming what a room shows leaves every room as it was, unless that room is itself short.

## Other rules
- A report whose totals have gone down within a run is dropped and logged, and doesn't count as hearing from that sensor.
- A sensor's first report counts from zero, even if it was running before the server knew of it. Closing the house puts the rooms right, but sensors that began at different times may be blamed, and that stays in their last seven checks.
- Nothing makes good a datagram that's lost just before its sensor restarts. Its people count as missed by that sensor, and are repaired and blamed as any other miscount is.
- A datagram is taken to arrive within 2 seconds or not at all. Crossings are taken as possibly older than a shortfall or a head count only if they arrive that soon after it, or after a gap in their sensor's sequence and no later than the report that brings it up to date.
- Within a run, people whom a doorway reports going in never explain those whom it had already reported coming out, even once a head count has taken the place of that shortfall. They may explain those who left by another doorway, up to 2 seconds before (rule 4).
- Such older crossings take back as much of a head count's repair as they explain. That's recorded as a further repair against the same head count. Only the people left over can explain the room's shortfall.
- So totals that come after an outage win over a head count, as far as they could explain it, even if it had corrected a real miscount.
- A head count's repair is to or from the neighbor that it names, as far as it can be, and otherwise outside. It changes no other room's saved count, unless it ends a loan.
- A neighbor that has been counted since the last closing gives nobody, and one that still shows its count, or a closing's zero, takes nobody. That part of the repair is to or from outside.
- Late totals may take back from a protected neighbor the people that a count sent there, but only those that the same report brings into it.
- A neighbor can give the people that its own pending repair brings it, and those that another room's pending repair had taken from it. That repair then finds another route. To a room with loans, it gives no more than it shows.
- People that a count sends to a neighbor that's short take the place of its pending repair, as they would if late totals brought them, unless it has borrowed from the counted room.
- Late totals undo a named repair at both ends. Those of a doorway to the neighbor take back the neighbor's part first. Those of another doorway take back the outside's part first, and then the neighbor's as far as a count could move it, with the outside standing in for any rest.
- Each part lasts through further counts of the same room, which don't send a neighbor again the people that it had to keep. If the neighbor is counted meanwhile, its own count waits for those totals, and each room's part is then taken back to or from outside.
- For 2 seconds after a run is first heard, totals from an older one may still arrive. So the sensor's reports in that time don't bring it up to date, for a shortfall, a head count or a closing, and its next one does.
- A sensor is also silent if the machine's clock has been set back to more than 30 seconds before its last report. So one that has died goes unmarked only for the minute in which the clock passes that time again.
- A sensor's trust is 1 + 999 / (1 + the people it miscounted in its last seven checks), rounded down, and 0 while it's silent. A repair takes the route whose doorways' trust adds up to least. On a tie it takes people from outside, and then from rooms with no limit, however long the routes are. A tie that's left goes by the rooms on the way, and then by the plan's order.
- A repair never takes back the people whose leaving made a room short, for as long as it's short of them. So a count of a room that's short leaves them in the neighbor that it names. A count of the room that they're in may send them anywhere.
- Those people are taken to be the first to leave each room. If they come in totals after a gap, they're taken to be the first who have left it since that sensor's last report.
- A shortfall's repair is *pending* at first. It enters the permanent record only when all of the room's sensors have reported again and none has explained it. It also waits for the sensors of each room that it takes people from, or would if they had any, and for those that could show that it's taking back people who made a room short. It doesn't wait for any of these that's silent.
- A room's repair stays pending for as long as one of its sensors is silent. A head count of that room takes its place, which gives back any people that it had taken from other rooms.
- If a room is counted while another's pending repair has people from it, those are its *loans*. They stay pending on the same route, until every sensor that isn't silent has reported too, and only lost totals can move them. It may then also lend the people that those totals bring it. The rest of that repair doesn't take the people whom the count sent next door.
- A room isn't given back a loan that's withdrawn, unless it has reported those people leaving. They go where its count would have sent them, or outside if a count of the short room ended the loan.
- If lost totals show that a short room's people came from elsewhere, whatever the lender's count had added to make up for its loan is taken back.
- A counted room's protection lasts through a restart, and through a change of layout if the room keeps its name. A closing's own zeros don't start it.
- In data that was saved before rooms were protected, a room is protected if it still shows or awaits late totals for a count above zero, or was counted during a shortfall that's still pending. Any other has to be counted again.
- The closing check only sees what the sensors' totals leave in the rooms, so misses in opposite directions cancel. Head counts aren't held against a room's sensors.
- A sensor is consistently wrong if it was wrong at three or more of its last seven checks.
- A sensor's allowance is the miscount that its check lets pass: one in 200 crossings, or a single one if there were at least 20. If the day can be explained with no sensor beyond its allowance, the closing check chooses the one of those explanations with the fewest miscounts. Otherwise it chooses the fewest of all. A sensor that isn't up to date explains all that it can, with no limit.
- Two doorways between the same places can't be told apart, so they share one miscount and one allowance, which goes by the crossings of both. Either both are blamed or neither is.
- A closing is refused as soon as someone is reported coming in, without waiting for the other sensors. It then changes nothing, so counted rooms stay protected.
- A sensor that doesn't report during a closing isn't judged then. Its next check covers both days. Whatever it explained on the first counts as its own miscount then, for rule 8 too, unless its late totals bring those people.
- Only the late totals of a sensor that didn't report during a closing can take back that closing's repairs.
- A closing is no check of the sensors if none of those that reported has counted anyone since its last check.
- The suspect is a consistently wrong sensor if there is one, and then the one that miscounted the most people. A tie names them all.
- After a change of layout, a doorway that keeps its name keeps its checks. If it joins the same places too, totals that it owed at the last closing are still taken as late.
- If a doorway that's removed or moved has reported or owes anyone, on balance, since its last check, then every sensor's next check starts from the change of layout. A sensor that was silent at the closing may then be blamed for its late totals.
- An area may have a doorway's name, and its limit may be 0, as a room's may. The order of its rooms means nothing, so changing that ends no spell.
- A spell's times are those at which the server noticed, so the time that it was off counts toward an open one. If the place no longer shows `over` at startup, as when a pending repair has moved because the sensors are now silent, its spell ends then with `ended=sensors`.
- A watcher that stops reading is disconnected once a write has waited for a minute. If it reads again before that, it skips ahead to each place's latest line.
- A watcher's COUNT or CLOSE goes on even if its alerts can't be sent.
- Any guide may use every command. One that isn't watching is disconnected after an hour of silence.
