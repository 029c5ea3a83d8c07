# Reviews

## 9 January 2027, at 297ea52
I found two bugs. Nothing that I tried overfilled a lane, gave a wrong count, or let anyone see or change what isn't theirs.

### What I tried
- **On the built server,** 360 random days full of ties, including both nights on which the clocks change, against my own model that rolls trolleys in and out. That checked 256 proposals (their figures, marks and room, no better move or swap, and no idle move), 1,080 presses of "30 min late", and restarts.
- **Also there,** 16 callers racing for one lane and for one late truck, a visitor's calls, days of 600 and 1,800 loads, and up to 360 days booked ahead.
- **In scenes,** forms and questions that are out of date, lost and late calls, working offline, odd addresses, marking and unmarking "Keep where it is", and a floor manager who invites or deletes people they shouldn't. I looked at pictures of Floor, Trucks, the form, and Replan on a phone. I didn't try printing.

Unless they say otherwise, the cases start on Monday 1 March 2027 at 10:00, with lanes A, B and C of 10, 6 and 4.

### Bugs
**1. "Keep mine" saves a departure that nobody entered, a day late.**
- Input: Ann's Spar is 2 trolleys in A, on Monday from 20:00 to 23:45. She opens Change and types 23:55 in "Leaves at". Meanwhile the floor manager puts the truck off by 30 minutes, to Tuesday 00:15. She presses Save, "Keep mine" and Save.
- Right: it leaves on Monday at 23:55, which is hers. The only other departure that anyone chose is Tuesday 00:15.
- Seen: "Leaves Tue 2 Mar 23:55". The load holds its places for 24 hours too long, and isn't on the sheet when its truck comes. The first Save does mark "Leaves on" with "This changed while you were editing.", but offers no choice there, and "Keep mine" clears that mark while leaving Tuesday in the field.
- Likewise, if she had changed only "Leaves on", to mean Tuesday 23:45, both fields are marked, nothing is asked, and the second Save leaves it at Tuesday 00:15.

**2. Loads gets slow with months booked ahead, and can't be had at all with a year.**
- Input: on the built server, 30 lanes of 30, and 250 loads a day, each of 1 to 5 trolleys in a random lane, arriving between 04:00 and 18:00 and staying 1 to 12 hours. Then ask for `listing/upcoming`, which is what Loads waits for.
- Right: the list, within seconds. A load may be entered a year ahead, README.md gives Replan's time for just such a year, and Floor and Replan answer on the same data in 0.1 s and 1.5 s.
- Seen: twice the bookings take nearly four times as long, and a year fails every time.

| Days booked | Loads | Answer |
|-|-|-|
| 30 | 7,463 | 0.6 s |
| 90 | 22,373 | 3.5 s |
| 180 | 44,748 | 13 s |
| 360 | 89,541 | 504, "the request took too long", after 30 s |

### For the owner to decide
I saw each of these. They follow the written rules, but could hurt someone.
1. **A truck that's late can't be entered as late if its places have been given away.** Lidl has 6 in B until 10:30, and Rewe brings 6 at 10:45. Even a floor manager's "30 min late" is refused, so the plan has Lidl gone while it's still standing there. A truck is also refused if one of its loads is locked, or if a planner presses and one is another planner's. These are the open questions in NOTES.md.
2. **Two trucks become one, with no warning.** Lidl leaves A at 15:00, and another Lidl truck leaves B at 15:30. Two presses on the first leave both at 16:00, though the second was never late. The question doesn't say which loads it will take.
3. **Names that look the same can be two trucks.** "Albert Heijn" in A and the same with two spaces in B both leave at 15:00, and Trucks draws them alike. A press on A puts off only that one.
4. **A planner can change a standing load's arrival at will, within its lane.** Lidl has 4 in A from 08:00 to 15:00, behind Rewe's 3 from 09:00 to 18:00, so Floor counts 3. With Lidl's arrival changed to 09:30, Floor counts 0. With its stay changed to 16:00 to 17:00, its places are given away, and A accepts 7 more trolleys at 11:00. Two saves, first of a later arrival and then of another lane, also get round the ban on moves for later.
5. **A move wipes the load's hours in its old lane.** If that Lidl moves to B at 10:00, Floor at 09:30 has 3 trolleys where 7 stood, and nothing counts the 3 that were pulled aside to get it out.
6. **Two planners who save together can trap each other.** Both choose the empty lane A, for 12:00 to 15:00 and for 13:00 to 18:00. Both are saved, and the second learns of it only from "Blocks 1 load" on the next screen.
7. **A move in the minute of another arrival is taken to be behind it.** Lidl rolls into A at 10:00, until 12:00. Forty seconds later Rewe, which stays until 18:00, goes there by "They move now". The form says "Nothing to pull aside", and Trucks says "Straight out" for Lidl, which is trapped if it did go in first.
8. **October's repeated hour isn't marked on Trucks.** On 31 October the question is "Put off Spar from 02:45 to 02:15?", and the sheet then lists 02:15 below 02:30, with nothing to say that it's the second 02:15.
