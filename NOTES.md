# Notes

## Rules that always hold
1. A trolley blocks another only when it enters the same lane later and is still there when the other leaves. Whatever stands in a leaving load's way is counted.
2. Nothing that's saved puts more trolleys in a lane than its length at any time, or changes, moves or removes a locked load. That goes for a replan, a late truck and a shorter lane too, and for people who save at the same moment.
3. A load stays in the name of whoever entered it, and a planner changes, moves and removes only their own.
4. Only a floor manager or an admin locks or unlocks a load, replans a day, or adds, changes or removes a lane.
5. Every load is in a lane that exists, and leaves after it arrives.
6. A suggested lane has room for the whole stay, and means fewer trolleys to pull aside.
7. No change of lane takes a load that's standing in the store off the floor until some later time.
8. No change of departure makes trolleys that have rolled in change places.
9. A replan makes exactly the moves that were shown, or none, and never moves a load that has rolled in. It lowers the count of trolleys to pull aside by at least what it showed.
10. A truck's loads are put off together, by exactly 30 minutes, or not at all. That changes no lane, trolleys or arrival, and no other load.
11. The form never saves one person's day with another person's time, unless someone typed that. There's one exception. If someone changes a load's day and changes it back while a planner's form is open, a reload can put the time that she typed in between on the first day.
12. Nobody sees the plan without signing in, and nobody gets an account without an invitation.
13. An unused invitation is deleted when whoever last sent it is disabled or demoted, whatever role it gives, unless it was sent before senders were recorded. Restoring the sender doesn't bring it back, but the address can be invited afresh.

| Who | Sees | Does |
|-|-|-|
| A visitor | The sign-in form | Nothing |
| A planner | The whole plan, with everyone's names and customers | Enters loads, and changes, moves, puts off and removes their own unlocked ones |
| A floor manager | That, and everyone's email address | The same for anyone's unlocked load. Locks and unlocks loads, replans a day, sets up lanes, and invites and disables planners |
| An admin | The same as a floor manager | The same as a floor manager, and gives roles |

## Other rules
README.md gives the limits, and the rules that are proved. These are the rest.

### Times
- All times are Dutch time, to the minute, wherever the reader is. A time that the clocks skip in March is refused, and one that they repeat in October means the first, unless the form's "after the clocks have gone back" is ticked.
- A new load can have arrived already, but can't have left. A time that's entered has to be within a year of today.
- "They move now" gives the store's current minute, with October's tick if that's needed, and a new load starts on the store's day, even on a device whose clock is wrong.
- In the form, a day, its time and October's tick are one choice. If two people change any of them, "Keep mine" keeps the whole of one's own, and "Use theirs" takes the whole of the other's. After a reload or Back, a typed time is only put back if the saved one is as it was.

### Lanes and loads
- A lane's length is the number of trolleys that fit in it, which is at most 60. A length of 0 closes the lane.
- A new length counts from the minute that it's set, even if the server's clock has been put back since the last change. In a lane that has no loads at all, it counts for earlier hours too.
- A lane can be removed only while no load, past or planned, is in it. No two lanes have the same name.
- A load's trolleys stay together in one lane.
- A load has gone in the minute that it leaves. Loads that leave in the same minute don't block each other, and a load that arrives in that minute can have their places.
- Trolleys that are pulled aside go back in the same order.
- A lock holds the whole load, including its times, so a planner whose truck is late has to ask for it to be unlocked.

### Moving a load
- A load has rolled in once the minute of its arrival has begun. It still counts as that after its departure, since its truck may be late.
- If its change of lane is refused, what was typed stays. For an arrival still to come, the message is "These trolleys are standing in lane B. Enter their move when it happens.", with the load's own lane.
- No screen invites a move that would be refused. So while the form has an arrival with which the load can't change lane, it recommends no lane and weighs only the load's own.
- Of two lanes that mean equally few trolleys to pull aside, one in which the load isn't trapped is suggested, and then the fuller one, which keeps empty lanes free.
- A move by a button is refused if the lane has meanwhile come to mean more trolleys to pull aside than the screen said.

### The screens
- Wherever a lane is drawn, all of it is in view, from 390 pixels up. Floor draws its lanes to one scale. A load that's too narrow goes without its name, but a trapped one still stands out.
- When Loads shows only some days, it says which. "Earlier", "Later" and a date lead to the rest.
- Trucks lists a day's arrivals among its departures, in order of time. Within a minute departures come first, and then arrivals lane by lane, in the order that they go in.

### Putting off a late truck
- On Trucks, a departing load has a button, "30 min late", for whoever may change that load, even after the truck's time. It isn't printed.
- The button asks "Put off Lidl from 15:00 to 15:30?", with the pressed load's customer. The minutes are real ones, also over midnight or when the clocks change, and it can be pressed again.
- The screen then says "Lidl now leaves at 15:30." If the whole store's count has risen, it adds "That means 3 more trolleys to pull aside." A rise doesn't stop it.
- If the pressed load's departure is no longer the one in the question, nothing changes, and the message is "This truck's time has already changed." Nor does anything change if that load has been removed, or is now another customer's. Otherwise the truck is the loads that it has when yes is pressed.
- Each of the loads then says "Last changed by" whoever pressed.

### Replanning a day
- Looking at a proposal changes nothing, and the same plan and marks give the same proposal.
- It goes by the whole store's count over all days, and lowers that by at least 1, so the day's own count may rise. With no gain it says "No better plan found."
- "Keep where it is" locks nothing, and its marks last until the manager leaves the screen. Nothing can be applied until the new proposal has come.
- The list doesn't change by itself. "Apply" is refused if a listed load has rolled in, is locked or removed, or has another lane, trolleys or times than were shown; if a lane to be entered is removed, or would overflow once all the moves are made; or if the count would fall by less than was shown. The message is "The plan has changed, so nothing was moved.", with a button to replan.
- Nothing else stops it, such as a load that has come within 30 minutes, a new customer or note, or a change that has been undone again.
- Until a replanned load's lane next changes, Loads and its own screen say "Replanned from lane A by" and the manager's name, with the name that the lane had when the moves were applied.
