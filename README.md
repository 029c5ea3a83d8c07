# Trolleys in Dead-End Lanes

This is a web app for planning the lanes of a flower cold store. Each lane has one entrance, so the last trolley in blocks the others. Sales planners enter their loads of trolleys and choose a lane for each. The app shows whose trolleys will be trapped when the truck comes, counts the trolleys that must be pulled aside, and suggests a better lane.

- **Floor** draws the store at any hour. Its "Replan this day" proposes new lanes for a whole day's arrivals, which the floor manager applies in one go.
- **New load** says what each lane would mean while a load is being typed in.
- **Trucks** is the floor's sheet of a day's arrivals and departures, to print. Its "30 min late" puts off all of a late truck's loads.
- **Loads** lists what's planned. It leads to each load's own screen, where the load is moved, changed or locked.
- **Lanes** and **People** are where the floor manager sets the lanes' lengths and invites planners.

[NOTES.md](NOTES.md) has the detailed rules, and says who may do what.

## Starting it
The app is written in Stet, and needs Node 22.15 or later. Run this in the project's folder:

    ADMIN_EMAIL=you@example.com ADMIN_PASSWORD=tulips-in-rows stet run --watch

Open http://127.0.0.1:8081, and sign in with that address and password. You're then an admin, who can do all that a planner or a floor manager can. The server also starts without those two settings, but then nobody can sign in.

### A first plan
This example plans tomorrow, so it works at any time of day.
1. On **Lanes**, add a lane with the name A and the length 10, and then a lane B with the length 6.
2. On **Floor**, press the arrow for the day after, and then "New load". Enter 4 trolleys for Lidl, arriving at 08:00 and leaving at 15:00. Choose lane A, and press "Add to the plan".
3. In the same way, enter 3 trolleys for Rewe, arriving at 09:00 and leaving at 18:00. The form warns that lane A means "3 trolleys to pull aside", but choose it anyway.
4. Go to tomorrow on **Floor** again. It counts 3 trolleys to pull aside, and "Trucks held up" shows Lidl trapped at 15:00, with Rewe in the way. It suggests "Rewe in lane B would save 3."
5. Press "Move to B". The count falls to 0, and Floor says "No truck has to wait this day."

Invite the planners and the floor manager on **People**. Until mail is set up, the server prints each invitation's link.

## What is proved
Stet's compiler proves these statements for every input. "The count" is the number of trolleys to pull aside, over the whole store and all days.

These hold whatever anyone saves, and each save is checked against them as well:
- No lane ever holds more trolleys than its length, and every load is in a lane that exists.
- A planner changes and removes only their own loads, and can't lock or unlock a load or change the lanes.
- Nobody changes or removes a load while it's locked, or one that left over a day ago.
- A load that has rolled in keeps its place in its lane's order for as long as it keeps its lane and arrival.
- Such a load changes lane only with a later arrival, which is no later than the current minute. In its first minute it may keep its arrival.

These hold for what the server does when a button is pressed:
- A load is told that its lane has no room only if it doesn't fit.
- "Move to" changes that load's lane, and nothing else that anyone has entered. It raises the count only if it showed a rise at least as large.
- "Apply" makes exactly the replan's moves, or none, and lowers the count by at least what it showed. It never moves a load that's locked or has rolled in.
- "30 min late" puts off all of a truck's loads by exactly 30 minutes, or none of them. It changes no other load, and reports the true rise in the count.

These hold for what the server tells the screens:
- One load blocks another exactly when it enters the same lane later and is still there when the other leaves. A trolley counts once for each minute in which a load that it blocks leaves.
- Floor and Trucks get every load of their day, and Loads gets every one of its days that didn't leave over a day ago. The figures for "Trapped behind" and "Blocks" are true, and a day's departures add up to that day's part of the count.
- The form and a load's own screen are told truly, for every lane, whether the load fits there and what it would add to the count.
- A suggested lane has room for the whole stay and saves what it says, and no lane with room saves more. A load gets a suggestion exactly when it's unlocked and still to come, and some lane with room would lower the count.
- A replan proposes to move only unlocked loads that aren't marked to be kept, and that arrive that day, at least 30 minutes after the current minute. Its figures are what those moves would give.

The proofs rely on Stet to say who is signed in, to give later loads later ids, to make one change at a time, and to save nothing of one that's refused.

## What is only tested
The tests check these on examples and on generated inputs, but nothing proves them:
- The screens show what they're told, a button sends what its screen showed, and the form saves what was typed, also when two people change one load.
- A fair save, move, replan or delay goes through, and a replan finds good moves. Capitals and outer spaces in a customer's name don't split a truck.
- A new load is saved at the place in its lane's order that the form weighed it at, and a lane's new length starts at the minute of the save.
- The count is what really happens on the floor. The tests compare it with models that roll trolleys in and out of generated lanes.
- Times and days are Dutch ones, also on the nights when the clocks change. Each screen gets the days that it asked for, and Loads' months leave no gap.
- The screens are told the right notes, lengths and spare places, the right buttons to show, and the right names of the loads that a lane's verdict mentions.
- A visitor sees nothing and can't join, and a planner can't see email addresses or ask for a replan. An invitation ends when its sender is disabled or demoted.
- The plan stays right through saves at the same moment, lost replies, crashes and restarts.
- Lanes of up to 60 trolleys are drawn whole, on screens from 390 to 1,920 pixels wide.
- With 250 loads a day booked for a year, the server answers Loads, Floor, the form and a load's own screen within five seconds. In a peak week, it also replans a day or puts off a truck within that time.

## Limits
**Entering a load**
- A load's times are shown with no year, and an arrival of up to a year ago is taken without a question.
- The form refuses a lane for want of room, and not because it has got worse. Two planners who both see "Nothing to pull aside" and save together can trap each other, and learn of it on the screen that follows.
- An arrival can be corrected within its lane, since the app can't know when the trolleys really came. So a wrong correction can hide trolleys that have to be pulled aside.
- The app can't know the order within a minute, so it assumes the one on Trucks: the last to leave goes in first, or else the first that was entered. Once they've rolled in, no change of departure alters that. A load that's entered, moved or corrected into a minute that has already begun takes its place by the departure that it has then, against those that the others went in with, even if it really went in after them.
- If someone changes a load's day and changes it back while a planner's form is open, a reload can put the time that she typed in between on the first day.

**Moving trolleys that have rolled in**
- A move is entered when it happens, or afterwards, and can't be planned for later.
- The app can't know whether trolleys are standing there or never came. Putting off a load's arrival in the same lane means that they haven't come yet. Their places are free until then, and the load can be moved like any that's still to come.
- A moved load's hours in its old lane leave the plan. Floor no longer draws it there at those hours, and the trolleys that were pulled aside to get it out aren't counted.

**Putting off a late truck**
- A truck is only a customer and a minute. So two trucks for one customer at the same time count as one, and so does a truck that's put off onto the time of that customer's next. The form changes a single load's departure, and is also the way to take a delay back.
- A doubled space inside a customer's name makes another truck, though capitals and spaces at either end don't.
- The whole truck is refused if a lane would overflow, if one of its loads is locked, or if a planner presses and one is another planner's. The message says which lane to look at.

**Replanning a day**
- A proposal needn't be the best possible plan, and "No better plan found." doesn't mean that there's none. The search stops after a fixed amount of work, so replanning a busy day a second time can save a little more. But among the loads that it may move, no further move of one or swap of two lowers the count, and leaving out any one of its moves would overfill a lane or raise the count.
- With 250 loads a day in 30 lanes it takes about a second, or up to three with a whole year booked ahead. Each "Keep where it is" starts the search afresh, so the other moves may change too.

**The screens and the lanes**
- Trucks doesn't mark October's repeated hour, and shows a load's note only at its departure. On paper, only its first page has the date, and a departure's lane is pale without backgrounds.
- While over 8,000 loads are booked from its first day on, Loads shows 31 days at a time, and a search looks only at those days.
- On a slow line, quick presses of "Day after" can be lost.
- A lane that has loads can't be lengthened for earlier hours.

**People**
- Admins can demote or disable each other.
- When someone is disabled or demoted, the accounts that are already in use stay, whoever invited them. So do invitations that were sent before the app began to record their senders, in January 2027. Those links expire after a week, and People can delete them sooner.

## Putting it online
Stet's pages are experimental.

For a hosting service, run `stet release --verify --target x86_64-linux-gnu` and then `stet deploy docker`, which adds a Dockerfile and out/backup. Ship everything in out/, and give it these settings. `stet doc DEPLOY BACKUPS` has the rest.
- HOST=0.0.0.0 serves other machines, and PORT is 8080 by default. HOSTS lists the names that people call it by, separated by commas, such as notes.example.com or a router's nas.lan or nas.fritz.box. The server refuses any other, apart from an address or a local name such as localhost.
- STET_BEHIND_PROXY=https says that a proxy in front of it handles TLS. With no proxy, as on a local network, set it to `none`. Passwords and cookies then travel unencrypted.
- DATA is the folder that it saves in, which has to be on a disk that lasts. After the first start, set DATA_THERE=1, so that it won't start empty if that disk is missing. Back it up with `out/backup --from FOLDER --to NEW_FOLDER`, and never with cp.
- ADMIN_EMAIL and ADMIN_PASSWORD add an admin. Use an address that's yours, since its mail can reset the password. If no admin can sign in, a new address adds another.
- SMTP is the mail relay's HOST:PORT, and SMTP_LOGIN is user:password@HOST if it needs a login. MAIL_FROM is the sender's address, and SITE_URL is where a mail's links lead.

## Working on the code
The rules of the lanes are plain functions in share/. The server is in src/, starting from state.stet, and the page is in site/. For a replan, src/lane_search.stet proposes and src/replan_moves.stet decides, so nothing that's proved rests on the search. [AGENTS.md](AGENTS.md) says what to keep in mind.

    stet prove --thorough
    stet test --thorough --scripts
    stet accept    # after a saved type changes

### Stet's parts
The page uses Stet's look, data_table, dialog, toasts, tooltips, icons, avatar and relative_time. It leaves these:
- **sortable,** since the order in a lane follows from the arrivals, and isn't anyone's to choose.
- **zoomable,** since the floor is drawn to the screen's width, and a load that's too narrow for its name has a tooltip.
- **data_table on Trucks, on Lanes and for a proposal's kept loads.** The first is a sheet in a fixed order that has to print whole, and the others are short lists that are edited in place.
- **data_table's paging on a server, for Loads.** Sorting a year by "Way out" would need every load's figures, so the server sends a month, and the table pages that.
- **`dialog.confirm` for "30 min late",** which uses the same widget's AlertDialog. `confirm` withdraws its question when someone else's change moves the pressed row, as a second report of the same delay does.
- **combobox for choosing a lane,** since the point is to compare all the lanes at once.
