# Reviews

## 2027-01-07, of 569203a
I ran the built server on real sockets. I tried counts beside pending repairs, silent sensors, closings and a new layout; strangers, repeats, two guides at once and kills; odd requests, datagrams and plans; a data folder that was linked, replaced or cut short; and test/largest.py. I also ran 3,600 generated days with good sensors, outages and true counts. All but one ended exact, and in that one a guide had named a counted neighbor that the people hadn't gone to.

Each case below starts on a new server with the sample plan. Every sensor has reported zero and goes on reporting, unless it says otherwise. Numbers are new people going forward.

### Bugs, worst first
**1. While the stairs are silent, a crowd in the study shows as `ok`.**
- Input: front, stairs and study-door each report 3. `COUNT hall 0`. The stairs' datagrams are lost from then on. After 30 seconds, three more people walk in and up to the study, and front and study-door report each of them. No sensor has miscounted.
- Right: the study shows 6 and is `over`. The route from outside by front and stairs has trust 1000 + 0, and the one from the study has 1000. NOTES.md says that a tie "prefers the outside, and then rooms with no limit".
- It did: `room study people=3 limit=4 status=ok`, with no `silent=` on that line and no spell. PENDING has `people=3 from=study to=landing doorway=study-door`. It's wrong until the stairs are back.
- It needs no COUNT: after the same three reports, let the stairs fall silent, and have study-door alone report 2. The study shows 3, and should show 5. Reversing the plan's order makes no difference.

**2. A count moves people into the neighbor that the guide said they came from.**
- Input: front reports 10 and passage 2. The stairs miss three people, and study-door reports those 3. The hall shows 5 and the kitchen 2. While that repair is pending, `COUNT hall 6 kitchen` replies `OK was=5`.
- Right: one person moves from the kitchen to the hall, since README.md says that the neighbor is where "the difference came from". The kitchen shows 1 and the house 10. That's what the program gives if the repair has been recorded first.
- It did: it recorded `people=2 from=hall to=kitchen`. The kitchen shows 4 and the house 13, and they stay so. Three people from outside are then recorded against the front door.

**3. A count that agrees with what the hall shows ends a true alarm in the study.**
- Input: README.md's own example, in which front reports 6, stairs 3 and study-door 5. The hall shows 1, and the study 5 and `over`. While the repair is pending, `COUNT hall 1` replies `OK was=1`. (A repair is pending until its room's sensors report again, and so for as long as one is silent.)
- Right: the study stays at 5 and the house at 6, as they do if the repair has been recorded first. The guide has confirmed the estimate, and nobody has left. Rerouting around a counted room is deliberate, but here it takes the same two missed people out of both the hall and the study.
- It did: the house shows 4, watchers get `ALERT room study people=3 limit=4 status=ok`, and the spell ends. It records 2 from the hall to outside, and then 2 from the study to the landing, so the loss is permanent.

**4. After a change of layout, a counted room can change with nobody at its doorways.** This one is minor.
- Input: `COUNT study 0`. Restart with a room added off the hall. front and stairs report 7. `COUNT landing 2 study`.
- Right: the study shows 0, by rule 5, as it does after a restart on the same plan. But see the first question below.
- It did: the study shows 5.

### For the owner to decide
README.md or NOTES.md allows each of these, but they could hurt. I saw them all.
- Should a closing's zero refuse a named count? After `CLOSE`, front and stairs report 7, and study-door misses five. `COUNT landing 2 study` sends those five outside, so the study shows 0 and the house 2. Every day after the first starts this way.
- Should one count of the landing undo the last ticket for the rest of the day? `COUNT landing 0`; front and stairs report 11, and study-door 2; `COUNT study 4 landing`. Upstairs shows 13 for 11 people, and a false spell begins.
- Should a counted neighbor be sent people whom its count included? With 8 shown on the landing and 4 in the study, `COUNT landing 10`, one person up and down the stairs, and `COUNT study 2 landing` leave upstairs at 14 for 12 people. It also keeps people whom late totals show to have gone another way.
- Should a single lost datagram undo a count? The study shows 2, and is counted at 4. Two more go in, and the first one's datagram is lost. It shows 4 for 6 people. README.md says to count again after an outage, but no sensor was ever marked silent. Someone who enters within 2 seconds of the count is missed in the same way, with nothing lost.
- Should a closing go through when people are seen inside? With three in the study, bob sends `CLOSE`, and ann sends `COUNT study 3` while it waits. The study goes to 0, and three good sensors become suspects. People reported moving between rooms don't stop it either.
- A wrong neighbor can hide a crowd: with 5 in the study and 2 shown on the landing, `COUNT landing 4 study` leaves the study at 3.
- Rooms can show too many: a counted study stays at 5 in an empty house if its door misses them leaving, and three people whose datagram is 2.5 seconds late are counted twice.
- The closing check can blame a good sensor. If front and back each report 402 forward and 400 backward, and passage 1 each way, all pass. One miscount at a quiet study-door then makes passage the suspect. A good sensor was also blamed after being silent at a closing, after a datagram lost just before its restart, and for totals from before the server's first start. Yet a door that missed three each way was `good`.
- Neither page mentions this one: with the store's log cut in half, the server starts on what's left, and only logs that it removed an incomplete line. It had lost 17 confirmed counts.
