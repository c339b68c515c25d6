# Notes

## Open questions about the spec
- **When does a repair become permanent?** A room can go below zero because a sensor missed someone, or just because a datagram was lost. Repairing both for good would count the lost people twice when the next total comes. So a repair is *pending* at first: guides see its effect and can list it against its doorway. It enters the permanent record only when all of the room's sensors have reported again and none has explained it.
- **Where do the people in a head count come from?** The spec doesn't say. A head count changes its own room and the house total, and no other room, since guessing which neighbor to take people from could hide a crowd there.
- **What is "consistently wrong"?** Here it means wrong at three or more of a sensor's last seven closing checks. A check lets pass one miscount in 200 crossings, or a single one if there were at least 20.

## Rules that must always hold
1. No room shows fewer than zero people.
2. The rooms add up to the house total.
3. Every repair is recorded against a doorway or a head count, and the record is never rewritten.
4. A lost datagram is made good by that sensor's next running total, and nobody is counted twice because a datagram was repeated or late.
5. A room shows what a guide counted there until one of its own doorways reports someone.
6. The closing check blames a sensor only for what the sensors reported, and never for the server's own guesses.
7. Only the house's sensors and guides can change a count.
