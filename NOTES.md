# Notes

## Open questions
There are none.

## Rules that always hold
1. A trolley blocks another only when it enters the same lane later and is still there when the other leaves.
2. No lane holds more trolleys than its length at any time, even when planners save together or the floor manager shortens it.
3. A planner changes, moves and removes only their own loads.
4. Nobody changes, moves or removes a locked load.
5. Only a floor manager locks or unlocks a load, or adds, changes or removes a lane.
6. A load stays in the name of whoever entered it.
7. Every load is in a lane that exists, and leaves after it arrives.
8. A suggested lane has room for the whole stay, and means fewer trolleys to pull aside.
9. Nobody sees the plan without signing in, and nobody gets an account without an invitation.
10. No change of lane takes a load that's standing in the store off the floor until some later time.
11. A replan makes exactly the moves that were shown, or none, and lowers the count of trolleys to pull aside by at least what it showed.
12. A replan never moves a locked load or one that has rolled in, and overfills no lane, even when planners save at the same moment.
13. Only a floor manager or an admin can replan.
14. A truck's loads are put off together, by exactly 30 minutes, or not at all.
15. Putting off a truck leaves its loads' lanes, trolleys and arrivals as they were, and every other load too.
16. No change of departure makes trolleys that have rolled in change places, and whatever stands in a leaving load's way is counted.
17. The form never saves one person's day with another person's time, unless someone typed that.
18. No invitation outlasts its sender's being disabled or demoted, apart from those sent before senders were recorded.

| Who | Sees | Does |
|-|-|-|
| A visitor | The sign-in form | Nothing |
| A planner | The whole plan, with everyone's names and customers | Enters loads, and changes, moves, puts off and removes their own unlocked ones |
| A floor manager | That, and everyone's email address | The same for anyone's unlocked load. Locks and unlocks loads, replans a day, sets up lanes, and invites and disables planners |
| An admin | The same as a floor manager | The same as a floor manager, and gives roles |

## Other rules
- All times are Dutch time, to the minute, wherever the reader is. A time that the clocks skip in March is refused, and one that they repeat in October means the first, unless the form's "after the clocks have gone back" is ticked. "They move now" ticks it when that's so.
- In the form, a day, its time and October's tick are one choice, for an arrival as for a departure. If two people change any of them, "Keep mine" keeps the whole of one's own, and "Use theirs" takes the whole of the other's. After a reload or Back, a typed time is only put back if the saved one is as it was.
- Loads that enter a lane in the same minute go in with the last to leave first, or if they leave together, in the order that they were entered. The floor has to roll them in that way. Once they've rolled in, that order stays, whatever becomes of their departures. The one nearer the entrance has entered later, for every drawing, count, suggestion and replan.
- A load that's entered, moved or corrected into a minute that has already begun takes its place by the departure that it has then, against those that the others had as they went in.
- A load has gone in the minute that it leaves. Loads that leave in the same minute don't block each other, and a load that arrives in that minute can have their places.
- A lock holds the whole load, including its times, so a planner whose truck is late has to ask for it to be unlocked.
- A lane's length is the number of trolleys that fit in it. A new length counts from the minute that it's set, and earlier hours keep the length that they had, unless the lane has no loads at all. That holds even if the server's clock has been put back since the last change. A length of 0 closes the lane.
- A lane can be removed only while no load, past or planned, is in it. No two lanes have the same name.
- A load's trolleys stay together in one lane.
- Trolleys that are pulled aside go back in the same order. They count once for each minute in which they're in the way, however many loads leave from behind them in that minute.
- Of two lanes that mean equally few trolleys to pull aside, one in which the load isn't trapped is suggested, and then the fuller one, which keeps empty lanes free.
- A new load can have arrived already, but can't have left. A time that's entered has to be within a year of today.
- A load can be corrected until 24 hours after it leaves, as when its truck is late. After that it's history, and nobody can change it.
- A load has rolled in once the minute of its arrival has begun, and then gets no suggestion.
- Its move is entered when it happens, or afterwards. It changes lane only with an arrival that's later than its old one, and no later than the current minute. If its old arrival is the current minute, it may keep that. This holds for a floor manager too, and for a load that should have left, since its truck may be late.
- Any other change of its lane is refused, and what was typed stays. For an arrival still to come, the message is "These trolleys are standing in lane B. Enter their move when it happens.", with the load's own lane.
- Putting off its arrival in the same lane is allowed, and means that the trolleys haven't come yet. The form says so.
- No screen invites a move that would be refused. So while the form has an arrival with which the load can't change lane, such as its old one or one that's still to come, it recommends no lane and weighs only the load's own.
- "They move now" gives the store's current minute, and a new load starts on the store's day, even on a device whose clock is wrong.
- A move by a button is refused if the lane has meanwhile come to mean more trolleys to pull aside than the screen said. It's also refused if it would now add to the store's count, unless the screen showed that it would add as much.
- Disabling someone, or lowering their role, deletes the unused invitations that they were the last to send, whatever role those give. Undoing that doesn't bring them back, but the address can be invited afresh. Other invitations stay, and so do accounts that are in use.
- A lane is at most 60 trolleys long.
- Wherever a lane is drawn, all of it is in view, from 390 pixels up. Floor draws its lanes to one scale. A load that's too narrow goes without its name, but a trapped one still stands out.
- Loads opens within five seconds with 250 loads a day booked for a year. While over 8,000 loads are booked from its first day on, it has those that are in the store on 31 days, and says which days those are. "Earlier", "Later" and a date lead to the rest, and a search looks only at the days that are shown. Otherwise it has them all at once. A load's figures go by the whole plan either way.
- Trucks lists a day's arrivals among its departures, in order of time. Within a minute departures come first, and then arrivals lane by lane, in the order that they go in.

### Putting off a late truck
- On Trucks, a departing load has a button, "30 min late", for whoever may change that load. So it stays after the truck's time, until the load is history, and a locked load has none. It isn't printed.
- A load's truck is every load that has the same customer and leaves in the same minute, in any lane. Capitals, and spaces at either end of a name, make no difference.
- The button asks "Put off Lidl from 15:00 to 15:30?", with the pressed load's customer. On yes, the truck's loads leave 30 real minutes later than planned, also over midnight or when the clocks change. It can be pressed again.
- The screen then says "Lidl now leaves at 15:30." If the whole store's count has risen, it adds "That means 3 more trolleys to pull aside." A rise doesn't stop it.
- If the pressed load's departure is no longer the one in the question, nothing changes, and the message is "This truck's time has already changed." Nor does anything change if that load has been removed, or is now another customer's, since the question was about a different truck. Otherwise the truck is the loads that it has when yes is pressed.
- The whole truck is refused if a lane would overflow in the extra 30 minutes, if one of its loads is locked, or if a planner presses and one is another planner's. Rules 2, 3 and 4 don't give way, even to a truck that's late anyway. The refusal names the lane that would overflow, or that has that other load.
- Each of the loads then says "Last changed by" whoever pressed. A "Replanned from" line stays.

### Replanning a day
- A proposal changes only lanes, and only of unlocked loads that arrive that day, at least 30 minutes after the current minute. All other loads stay, and still take room and block. Looking at one changes nothing.
- It goes by the whole store's count over all days, and lowers that by at least 1, so the day's own count may rise. With no gain it says "No better plan found."
- Among the loads that it may move, no further move of one, or swap of two, lowers the count. Leaving any one of its moves out would overfill a lane or raise the count.
- With 250 loads a day in 30 lanes, it comes within five seconds. The same plan and marks give the same proposal.
- "Keep where it is" makes the proposal afresh with that load staying, and locks nothing. The marks last until the manager leaves the screen. Nothing can be applied until the new proposal has come.
- The list doesn't change by itself. "Apply" is refused if a listed load has rolled in, is locked or removed, or has another lane, trolleys or times than were shown; if a lane to be entered is removed, or would overflow once all the moves are made; or if the count would fall by less than was shown. The message is "The plan has changed, so nothing was moved.", with a button to replan.
- Nothing else stops it, such as a load that has come within 30 minutes, a new customer or note, or a change that has been undone again.
- A replanned load stays its planner's. Until its lane next changes, Loads and its own screen say "Replanned from lane A by" and the manager's name, with the name that the lane had when the moves were applied.
