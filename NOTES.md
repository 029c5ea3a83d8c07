# Notes

## Open questions
- **Should a standing load's arrival be changed in its own lane, even if that changes who blocks whom?** Today it can be, as a correction, so two saves can do what one can't. Lidl moves into lane A at 10:00, in front of Rewe from 09:00. Its arrival is then set back to 08:00, and Rewe's 6 to pull aside leave the plan. Pressing "They move now" and saving with the old lane likewise puts a load in front of later ones. Such a change could be refused, or left to a floor manager, but a planner then couldn't mend a mistyped arrival.
- **Should the form refuse a lane that has got worse since it was shown, as a Move button does?** Today it refuses only for want of room. Two planners who both see "Nothing to pull aside" and save together can trap each other, and learn of it on the screen that follows.

## Rules that always hold
1. A trolley blocks another only when it enters the same lane later and is still there when the other leaves.
2. No lane holds more trolleys than its length at any time, even when planners save together or the floor manager shortens it.
3. A planner changes, moves and removes only their own loads.
4. Nobody changes, moves or removes a locked load.
5. Only a floor manager locks or unlocks a load, or adds, changes or removes a lane.
6. A load stays in the name of whoever entered it.
7. Every load is in a lane that exists, and leaves after it arrives.
8. A suggested lane has room for the whole stay, and means fewer trolleys to pull aside.
9. Nobody sees the plan without signing in, and nobody gets an account without an invitation.
10. No change of lane takes a load that's standing in the store off the floor until some later time.

| Who | Sees | Does |
|-|-|-|
| A visitor | The sign-in form | Nothing |
| A planner | The whole plan, with everyone's names and customers | Enters loads, and changes, moves and removes their own unlocked ones |
| A floor manager | That, and everyone's email address | The same for anyone's unlocked load. Locks and unlocks loads, sets up lanes, and invites and disables planners |
| An admin | The same as a floor manager | The same as a floor manager, and gives roles |

## Other rules
- All times are Dutch time, to the minute, wherever the reader is. A time that the clocks skip in March is refused, and one that they repeat in October means the first, unless the form's "after the clocks have gone back" is ticked. "They move now" ticks it when that's so.
- Two loads that arrive in the same minute don't block each other. The one that leaves last is drawn deepest, and the floor has to roll them in that way.
- A load has gone in the minute that it leaves. Loads that leave in the same minute don't block each other, and a load that arrives in that minute can have their places.
- A lock holds the whole load, including its times, so a planner whose truck is late has to ask for it to be unlocked.
- A lane's length is the number of trolleys that fit in it. A new length counts from the minute that it's set, and earlier hours keep the length that they had, unless the lane has no loads at all. That holds even if the server's clock has been put back since the last change. A length of 0 closes the lane.
- A lane can be removed only while no load, past or planned, is in it. No two lanes have the same name.
- A load's trolleys stay together in one lane.
- Trolleys that are pulled aside go back in the same order. They count once for each minute in which they're in the way, however many loads leave from behind them in that minute.
- Of two lanes that mean equally few trolleys to pull aside, one in which the load isn't trapped is suggested, and then the fuller one, which keeps empty lanes free.
- A new load can have arrived already, but can't have left. A time that's entered has to be within a year of today.
- A load can be corrected until 24 hours after it leaves, as when its truck is late. After that it's history, and nobody can change it.
- A load has rolled in once the minute of its arrival has begun, and then gets no suggestion.
- Its move is entered when it happens, or afterwards. It changes lane only with an arrival that's later than its old one, and no later than the current minute. If its old arrival is the current minute, it may keep that. This holds for a floor manager too, and for a load that should have left, since its truck may be late.
- Any other change of its lane is refused, and what was typed stays. For an arrival still to come, the message is "These trolleys are standing in lane B. Enter their move when it happens.", with the load's own lane.
- Putting off its arrival in the same lane is allowed, and means that the trolleys haven't come yet. The form says so.
- No screen invites a move that would be refused. So while the form has an arrival with which the load can't change lane, such as its old one or one that's still to come, it recommends no lane and weighs only the load's own.
- "They move now" gives the store's current minute, and a new load starts on the store's day, even on a device whose clock is wrong.
- A move by a button is refused if the lane has meanwhile come to mean more trolleys to pull aside than the screen said. It's also refused if it would now add to the store's count, unless the screen showed that it would add as much.
- A lane is at most 60 trolleys long.
