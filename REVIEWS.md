# Reviews

## 2027-01-07, of 569203a
I ran the built server on real sockets. I tried counts beside pending repairs, silent sensors, closings and a new layout; strangers, repeats, two guides at once and kills; odd requests, datagrams and plans; a data folder that was linked, replaced or cut short; and test/largest.py. I also ran 3,600 generated days with good sensors, outages and true counts. All but one ended exact, and in that one a guide had named a counted neighbor that the people hadn't gone to.

Each case below starts on a new server with the sample plan. Every sensor has reported zero and goes on reporting, unless it says otherwise. Numbers are new people going forward.

### Bugs, worst first
**1. While the stairs are silent, a crowd in the study shows as `ok`.**
- Input: front, stairs and study-door each report 3. `COUNT hall 0`. The stairs' datagrams are lost from then on. After 30 seconds, three more people walk in and up to the study, and front and study-door report each of them. No sensor has miscounted.
- Right: the study shows 6 and is `over`. The route from outside by front and stairs has trust 1000 + 0, and the one from the study has 1000. NOTES.md says that a tie "prefers the outside, and then rooms with no limit".
- It did: `room study people=3 limit=4 status=ok`, with no `silent=` on that line and no spell. PENDING has `people=3 from=study to=landing doorway=study-door`. It's wrong until the stairs are back.
- It needs no COUNT: after the same three reports, let the stairs fall silent, and have study-door alone report 2. The study shows 3, and should show 5. Reversing the plan's order makes no difference.

**2. A count moves people into the neighbor that the guide said they came from.**
- Input: front reports 10 and passage 2. The stairs miss three people, and study-door reports those 3. The hall shows 5 and the kitchen 2. While that repair is pending, `COUNT hall 6 kitchen` replies `OK was=5`.
- Right: one person moves from the kitchen to the hall, since README.md says that the neighbor is where "the difference came from". The kitchen shows 1 and the house 10. That's what the program gives if the repair has been recorded first.
- It did: it recorded `people=2 from=hall to=kitchen`. The kitchen shows 4 and the house 13, and they stay so. Three people from outside are then recorded against the front door.

**3. A count that agrees with what the hall shows ends a true alarm in the study.**
- Input: README.md's own example, in which front reports 6, stairs 3 and study-door 5. The hall shows 1, and the study 5 and `over`. While the repair is pending, `COUNT hall 1` replies `OK was=1`. (A repair is pending until its room's sensors report again, and so for as long as one is silent.)
- Right: the study stays at 5 and the house at 6, as they do if the repair has been recorded first. The guide has confirmed the estimate, and nobody has left. Rerouting around a counted room is deliberate, but here it takes the same two missed people out of both the hall and the study.
- It did: the house shows 4, watchers get `ALERT room study people=3 limit=4 status=ok`, and the spell ends. It records 2 from the hall to outside, and then 2 from the study to the landing, so the loss is permanent.

**4. After a change of layout, a counted room can change with nobody at its doorways.** This one is minor.
- Input: `COUNT study 0`. Restart with a room added off the hall. front and stairs report 7. `COUNT landing 2 study`.
- Right: the study shows 0, by rule 5, as it does after a restart on the same plan. But see the first question below.
- It did: the study shows 5.

### For the owner to decide
README.md or NOTES.md allows each of these, but they could hurt. I saw them all.
- Should a closing's zero refuse a named count? After `CLOSE`, front and stairs report 7, and study-door misses five. `COUNT landing 2 study` sends those five outside, so the study shows 0 and the house 2. Every day after the first starts this way.
- Should one count of the landing undo the last ticket for the rest of the day? `COUNT landing 0`; front and stairs report 11, and study-door 2; `COUNT study 4 landing`. Upstairs shows 13 for 11 people, and a false spell begins.
- Should a counted neighbor be sent people whom its count included? With 8 shown on the landing and 4 in the study, `COUNT landing 10`, one person up and down the stairs, and `COUNT study 2 landing` leave upstairs at 14 for 12 people. It also keeps people whom late totals show to have gone another way.
- Should a single lost datagram undo a count? The study shows 2, and is counted at 4. Two more go in, and the first one's datagram is lost. It shows 4 for 6 people. README.md says to count again after an outage, but no sensor was ever marked silent. Someone who enters within 2 seconds of the count is missed in the same way, with nothing lost.
- Should a closing go through when people are seen inside? With three in the study, bob sends `CLOSE`, and ann sends `COUNT study 3` while it waits. The study goes to 0, and three good sensors become suspects. People reported moving between rooms don't stop it either.
- A wrong neighbor can hide a crowd: with 5 in the study and 2 shown on the landing, `COUNT landing 4 study` leaves the study at 3.
- Rooms can show too many: a counted study stays at 5 in an empty house if its door misses them leaving, and three people whose datagram is 2.5 seconds late are counted twice.
- The closing check can blame a good sensor. If front and back each report 402 forward and 400 backward, and passage 1 each way, all pass. One miscount at a quiet study-door then makes passage the suspect. A good sensor was also blamed after being silent at a closing, after a datagram lost just before its restart, and for totals from before the server's first start. Yet a door that missed three each way was `good`.
- Neither page mentions this one: with the store's log cut in half, the server starts on what's left, and only logs that it removed an incomplete line. It had lost 17 confirmed counts.

## 2027-01-07, second review, of 4e240bf
The code is the same as in the review above, so its four bugs are still open. I looked where it didn't: a lost datagram and a miscount together, two miscounts in a day, a sensor that loses power, a slow or full disk, and a clock that's set back. The clock was the simulated one of src/main.tests, and all else was the built server on real sockets. I ran each of bugs 1 to 5 again without its fault, and got the answer that's given as right.

I found nothing wrong with two closings at once, a watcher's split or pipelined requests, empty or huge datagrams, the largest page numbers, a mistyped key in the plan, a sensors' port that's in use, or recovery once the disk has room.

Cases start as in the review above.

### Bugs, worst first
**1. If a datagram is lost at one door while another miscounts, the next totals don't make it good.** It can hide a crowd, or count people twice, and no sensor is ever marked silent.
- Input: front, stairs and study-door each report 4. A fifth person walks in and up to the study. front's datagram is lost, the stairs miss them, and study-door reports 1. Three seconds later the other four sensors send their usual totals, and three seconds after that front does.
- Right: the study shows 5 and is `over`, the hall shows 0, and the repair is from the hall by the stairs. SPEC.md says that "a lost datagram is made good by that sensor's next running total".
- It did: it recorded `people=1 from=study to=landing doorway=study-door`. The study stays at 4 and `full`, the hall stays at 1, and there's no spell.
- In an empty house, with the same timing: front's report of 5 is lost, the stairs miss them, and study-door reports 5. The house should show 5. It stays at 10, with 5 in the hall, and `people=5 from=outside to=hall doorway=front` is recorded against a sensor that missed nobody. Rule 4 rules that out, and README.md says that tests cover it.

**2. A dead sensor in the kitchen doubles the people upstairs.**
- Input: back is dead. One person comes in by it, and passage and front each report 1 backward, so the kitchen has a pending repair. front then misses six people, and stairs reports them, which is repaired. Twelve seconds later, study-door has missed them going in, and reports 6 backward.
- Right: the landing and the house show 6, with one repair of 6 from the landing to the study. That's what it gives if back is working and just missed its one person. The kitchen is on no route here, and the hall's shortfall is over.
- It did: it brought six more from outside, with repairs against front, stairs and study-door. The house shows 12, and the landing 12 and `over`, with a false spell.

**3. People who go into a room cancel a miss that the same door had already shown.**
- Input: front and stairs report 8. study-door misses three going in, and reports each of them coming out. Three seconds later one of its idle datagrams is lost. Three seconds after that, it reports five people going in, one at a time.
- Right: the study shows 5 and is `over`, the landing shows 3, and the repair is of 3. The study has one door, and its sequence numbers put all five after the three who left. So none of the five can be one of those three.
- It did: the study stays at 4 and `full`, the landing at 4, and the repair is of 2. There's no spell. If the five come in one datagram, after five were missed, the study shows 0 and nothing is recorded.
- It needs no loss: one missed person comes out, and a second later five go in. The study shows 4. NOTES.md allows for crossings that may be older than a shortfall, but these can't be.

**4. A slow disk counts people twice, though their datagrams came on time.**
- Input: each sync of the disk takes 2.5 seconds (I delayed them with strace). front reports 3. Eight seconds later study-door reports 3, and 0.15 seconds after that stairs does.
- Right: the house shows 3, with no repair. Rule 4 allows a datagram to be 2 seconds late.
- It did: the house stays at 6, with 3 on the landing, and repairs are recorded against front and stairs. Pausing the server for 3 seconds between the two reports does the same.

**5. For a while after the clock is set back by under a minute, new people undo a head count.**
- Input: front and stairs report 8, and study-door 2. The clock is set back 20 seconds. `COUNT study 4`. Every sensor reports three times in the next 15 seconds, and then study-door reports two more people. Nothing is lost or late.
- Right: the study shows 6 and is `over`. NOTES.md says that only crossings within 2 seconds of a count, or after a gap, can take it back.
- It did: it sent both outside as repairs against the count, and the study stays at 4.
- A closing goes wrong too. front reports 4, and its datagrams are lost from then on, including the one for their leaving. The clock is set back 45 seconds, and ann sends `CLOSE`. front should be `unchecked`, since it didn't report during the closing. It's the suspect, with `miscounts=-4`.

**6. While the disk is full, a new crowd raises no alert, though README.md says that "alerts go on".**
- Input: bob sends `WATCH`. Writes begin to fail (I limited the file size, and a simulated full disk does the same). front, stairs and study-door each report 6.
- Right: bob is told that the study is `over`, or else README.md says that counting stops. It names only spells as lost.
- It did: for 20 seconds and more, bob got nothing, and `ROOMS` had the study at 0 and `ok` with no warning. By 35 seconds the lines had `silent=`, and still `people=0 status=ok`. The crowd showed once the disk had room.

### For the owner to decide
- Should a repair stay with the door that was dead? passage loses power, and front and back each report 5. The house rightly shows 0, with a repair pending against passage. When passage starts a new run, that's recorded against back, from outside, and the empty house shows 5 until it's closed.
- Should a named count wait for its neighbor's lost totals? In the ticket's case 1, lose the stairs' datagram, and let its next totals come after the count. The two come from outside, and upstairs stays at 9 for 7 people, which is what the ticket set out to mend.
- Should late totals that balance undo a closing? front misses three people leaving, and the stairs' datagrams for five going up and down are lost until after `CLOSE`. When they come, the empty hall shows 3.
- Should one start on a wrong plan erase the sensors' checks? After a closing, I started once on a plan with no doorways, and then on the right one. A `consistently-wrong` study-door became `unchecked`, with no warning.
- Should closing again, once a silent sensor is back, be a check of the others? It turns their `good` into `counted-nobody`, and uses up one of their seven checks.
- On the largest plan, with names of 32 characters and 50 areas of every room, an empty house writes about 3.4 MB a second, or 290 GB a day, for the sensors' idle reports. The folder stays under 5 MB and replies stay quick, but that could wear out a flash card.
