# Reviews
The three bugs below have since been fixed, and so have the second review's cases 1 and 6. The owner has decided that the other cases stay as they are.

## 9 January 2027, at 297ea52
I found two bugs. Nothing that I tried overfilled a lane, gave a wrong count, or let anyone see or change what isn't theirs.

### What I tried
- **On the built server,** 360 random days full of ties, including both nights on which the clocks change, against my own model that rolls trolleys in and out. That checked 256 proposals (their figures, marks and room, no better move or swap, and no idle move), 1,080 presses of "30 min late", and restarts.
- **Also there,** 16 callers racing for one lane and for one late truck, a visitor's calls, days of 600 and 1,800 loads, and up to 360 days booked ahead.
- **In scenes,** forms and questions that are out of date, lost and late calls, working offline, odd addresses, marking and unmarking "Keep where it is", and a floor manager who invites or deletes people they shouldn't. I looked at pictures of Floor, Trucks, the form, and Replan on a phone. I didn't try printing.

Unless they say otherwise, the cases start on Monday 1 March 2027 at 10:00, with lanes A, B and C of 10, 6 and 4.

### Bugs
**1. "Keep mine" saves a departure that nobody entered, a day late.**
- Input: Ann's Spar is 2 trolleys in A, on Monday from 20:00 to 23:45. She opens Change and types 23:55 in "Leaves at". Meanwhile the floor manager puts the truck off by 30 minutes, to Tuesday 00:15. She presses Save, "Keep mine" and Save.
- Right: it leaves on Monday at 23:55, which is hers. The only other departure that anyone chose is Tuesday 00:15.
- Seen: "Leaves Tue 2 Mar 23:55". The load holds its places for 24 hours too long, and isn't on the sheet when its truck comes. The first Save does mark "Leaves on" with "This changed while you were editing.", but offers no choice there, and "Keep mine" clears that mark while leaving Tuesday in the field.
- Likewise, if she had changed only "Leaves on", to mean Tuesday 23:45, both fields are marked, nothing is asked, and the second Save leaves it at Tuesday 00:15.

**2. Loads gets slow with months booked ahead, and can't be had at all with a year.**
- Input: on the built server, 30 lanes of 30, and 250 loads a day, each of 1 to 5 trolleys in a random lane, arriving between 04:00 and 18:00 and staying 1 to 12 hours. Then ask for `listing/upcoming`, which is what Loads waits for.
- Right: the list, within seconds. A load may be entered a year ahead, README.md gives Replan's time for just such a year, and Floor and Replan answer on the same data in 0.1 s and 1.5 s.
- Seen: twice the bookings take nearly four times as long, and a year fails every time.

| Days booked | Loads | Answer |
|-|-|-|
| 30 | 7,463 | 0.6 s |
| 90 | 22,373 | 3.5 s |
| 180 | 44,748 | 13 s |
| 360 | 89,541 | 504, "the request took too long", after 30 s |

### For the owner to decide
I saw each of these. They follow the written rules, but could hurt someone.
1. **A truck that's late can't be entered as late if its places have been given away.** Lidl has 6 in B until 10:30, and Rewe brings 6 at 10:45. Even a floor manager's "30 min late" is refused, so the plan has Lidl gone while it's still standing there. A truck is also refused if one of its loads is locked, or if a planner presses and one is another planner's. These are the open questions in NOTES.md.
2. **Two trucks become one, with no warning.** Lidl leaves A at 15:00, and another Lidl truck leaves B at 15:30. Two presses on the first leave both at 16:00, though the second was never late. The question doesn't say which loads it will take.
3. **Names that look the same can be two trucks.** "Albert Heijn" in A and the same with two spaces in B both leave at 15:00, and Trucks draws them alike. A press on A puts off only that one.
4. **A planner can change a standing load's arrival at will, within its lane.** Lidl has 4 in A from 08:00 to 15:00, behind Rewe's 3 from 09:00 to 18:00, so Floor counts 3. With Lidl's arrival changed to 09:30, Floor counts 0. With its stay changed to 16:00 to 17:00, its places are given away, and A accepts 7 more trolleys at 11:00. Two saves, first of a later arrival and then of another lane, also get round the ban on moves for later.
5. **A move wipes the load's hours in its old lane.** If that Lidl moves to B at 10:00, Floor at 09:30 has 3 trolleys where 7 stood, and nothing counts the 3 that were pulled aside to get it out.
6. **Two planners who save together can trap each other.** Both choose the empty lane A, for 12:00 to 15:00 and for 13:00 to 18:00. Both are saved, and the second learns of it only from "Blocks 1 load" on the next screen.
7. **A move in the minute of another arrival is taken to be behind it.** Lidl rolls into A at 10:00, until 12:00. Forty seconds later Rewe, which stays until 18:00, goes there by "They move now". The form says "Nothing to pull aside", and Trucks says "Straight out" for Lidl, which is trapped if it did go in first.
8. **October's repeated hour isn't marked on Trucks.** On 31 October the question is "Put off Spar from 02:45 to 02:15?", and the sheet then lists 02:15 below 02:30, with nothing to say that it's the second 02:15.

## 9 January 2027, a second review, at 62bd081
I looked where the first review didn't, and found one more bug. The code hasn't changed since then, so its two bugs are still open. The cases start as they do above.

### What I tried
- **In Chromium, against the built server:** printing a day of 250 loads, typing dates and times key by key, a slow line, a double click and a held Enter on "30 min late", a proposal of 146 moves with loads kept, the longest names and lanes, and calls forged by another site's page.
- **Accounts:** inviting an address that's taken, links that were replaced, withdrawn or disabled, a changed password with two sessions, and an ADMIN_EMAIL that's already a planner's.
- **Saved data:** an upgrade from a build before Replan and back again, a second server on one folder, and each file cut in half or removed. Each time it either had every load or refused to start. I didn't try out/backup, or a real mail relay.
- **Speed:** loads that stay for days, weeks or nearly a year, with up to 350 days booked. Replan took at most 1.7 s, Floor 0.8 s and a load's own screen 3.6 s. With 90 days booked, six planners on Loads didn't hold up anyone's saves.
- **In scenes:** departures that change after loads have rolled in together, a half-typed form across a reload, Back and a sign-out, screens left open over midnight, and someone who is disabled with a question open.

### Bug
**Standing trolleys change places when a truck is late, so a trapped load is shown as "Straight out".**
- Input: Ann enters two loads in A that both arrive at 11:00. Rewe has 3 trolleys until 15:15, and Lidl has 4 until 15:00. Trucks tells the floor to roll in Rewe and then Lidl, and at 14:00 Floor draws Lidl at the entrance. She then presses "30 min late" on Lidl, and answers yes.
- Right: "Lidl now leaves at 15:30. That means 4 more trolleys to pull aside." Floor counts 4, and Rewe is trapped. Lidl went in after Rewe, as the sheet said it must, and is still there when Rewe leaves. That's SPEC.md's rule for blocking, and nobody has moved a trolley.
- Seen: just "Lidl now leaves at 15:30." Floor now draws Rewe at the entrance and Lidl at the back wall, counts 0, and says "No truck has to wait this day." Trucks says "Straight out" for Rewe, and its 11:00 rows have changed places, so it now says that Lidl went in first.
- The form does the same. With both standing since 08:00, changing Lidl's departure to 18:00 shows "Nothing to pull aside". So does an earlier truck: with Rewe behind Lidl until 18:00 and then brought forward to 12:00, Trucks says "Straight out".
- NOTES.md does say that loads that arrive in the same minute don't block each other, but that rests on the floor rolling them in by their departures, which it can't do again afterwards. It takes no unusual input, only two loads that come into one lane together.

### For the owner to decide
I saw each of these too.
1. **On a phone, long lanes look empty until they're scrolled sideways.** At 390 pixels Floor shows the 18 places nearest the entrance, and trolleys stand at the other end. With 30 lanes of 30, 73 of the 98 standing loads were wholly out of sight, though each lane's count was right. A lane of 60 does the same at 1,280 pixels. README.md says that the floor is drawn to the screen's width.
2. **On paper, a departure's lane is the faintest text on the sheet.** Printed without backgrounds, it's pale gray on white, and the row names its lane nowhere else. Only the first of the day's 36 pages has the date.
3. **"Note for the floor" is on the sheet only when the load leaves.** Lidl comes on Monday with "Put in water on arrival", and leaves on Wednesday. Monday's sheet doesn't have the note.
4. **Last year's date is taken without a question, and a load's times are shown with no year.** A load that's meant for tomorrow, but typed as arriving on 2 March 2026, is saved as "Mon 2 Mar 12:00". It's then not among tomorrow's arrivals on Trucks.
5. **A lane that was set too short can't be put right for loads that are standing in it.** B really holds 8, and has had Lidl's 6 since 08:00. Once the manager has corrected it to 8, Aldi's 2 that have stood there since 09:00 are still refused. They'd have to be entered with a false arrival.
6. **Disabling an admin doesn't end the invitations that they sent.** One who had invited a second address as an admin was disabled, then used that link and signed in as an admin. People does list the invitation, where it can be deleted first.
7. **Quick presses of "Day after" are lost on a slow line.** With 400 ms of delay, three presses went forward one day. The heading does give the day that's shown.
