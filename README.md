# Trolleys in Dead-End Lanes

A lane plan for a flower cold store. Each lane has one entrance, so the last trolley in blocks the others. Planners enter their loads and choose lanes, and the app shows whose trolleys will be trapped when the truck comes.

- **Floor** draws the store at any hour, counts the trolleys to pull aside, and suggests better lanes.
- **Replan this day,** on Floor, proposes new lanes for a whole day's arrivals, which the floor manager applies in one go.
- **New load** says what each lane would mean while a load is being typed in.
- **Trucks** is the floor's sheet of a day's arrivals and departures, to print. Its "30 min late" puts off all of a late truck's loads.
- **Loads** lists everything that's planned, a month at a time if that's over 8,000 loads. A load's own screen moves, changes or locks it.
- **Lanes** and **People** are where the floor manager sets lengths and invites planners.

[NOTES.md](NOTES.md) has the rules, who may do what, and any question that's still open.

## Replanning a day
**A proposal needn't be the best possible plan,** and "No better plan found." doesn't mean that there's none. The search stops after a fixed amount of work, so replanning a busy day a second time can save a little more. But among the loads that it may move, no further move of one or swap of two lowers the count, and none of its moves is idle.

With 250 loads a day in 30 lanes it takes about a second, or up to three with a whole year booked ahead. Each "Keep where it is" starts the search afresh, so the other moves may change too.

## Putting off a late truck
**A truck is only a customer and a minute.** So two trucks for one customer at the same time count as one, and so does a truck that's put off onto the time of that customer's next. The form changes a single load's departure, and is also the way to take a delay back.

**The whole truck is refused** if a lane would overflow, if one of its loads is locked, or if a planner presses and one is another planner's. The message says which lane to look at.

## Moving trolleys that have rolled in
A move is entered when it happens, or afterwards, and can't be planned for later. There are two limits:
- **The app can't know whether trolleys are standing there or never came.** Putting off a load's arrival in the same lane means that they haven't come yet. Their places are free until then, and the load can be moved like any that's still to come.
- **A moved load's hours in its old lane leave the plan.** Floor no longer draws it there at those hours, and the trolleys that were pulled aside to get it out aren't counted.

## Limits of the form
- **An arrival can be corrected within its lane,** since the app can't know when the trolleys really came. That holds even if it changes who blocks whom, so a wrong correction can hide trolleys that have to be pulled aside.
- **The app can't know the order within a minute, so it assumes the one on Trucks:** the last to leave goes in first. Once they've rolled in, no change of departure alters that. A load that's entered, moved or corrected into a minute that has already begun takes its place by the departure that it has then, as if it had come with the others, even if it really went in after them.
- **The form refuses a lane for want of room, and not because it has got worse.** Two planners who both see "Nothing to pull aside" and save together can trap each other, and learn of it on the screen that follows.

## When someone leaves
Disabling someone, or lowering their role, deletes the unused invitations that they were the last to send. Two things stay, so look through People as well:
- **Invitations that were sent before this rule came in,** in January 2027, since the app didn't record their senders. Their links expire after a week, and People can delete them sooner.
- **Accounts that are already in use,** whoever invited them.

## Starting it
It's written in Stet, and needs Node 22.15 or later.

    ADMIN_EMAIL=you@example.com ADMIN_PASSWORD=tulips-in-rows stet run --watch

Open http://127.0.0.1:8081 and sign in with those. Add the lanes, and invite the planners and the floor manager. Until mail is set up, each invitation's link is printed. The server also starts with no settings, but then nobody can sign in. Admins can demote or disable each other.

    stet prove --thorough
    stet test --thorough --scripts
    stet accept    # after a saved type changes

The rules of the lanes are plain functions in share/. The server is in src/, starting from state.stet, and the page is in site/. For a replan, src/lane_search.stet proposes and src/replan_moves.stet decides, so nothing that's proved rests on the search.

## What's proved
"The count" is the number of trolleys to pull aside, over the whole store and all days.

**Whatever anyone saves.** These are also checked on every save.
- **No lane exceeds its length at any time,** and every load is in a lane that exists.
- **A planner changes and removes only their own loads,** and can't lock or unlock a load, or add, change or remove a lane.
- **Nobody changes or removes a load that left over a day ago,** or a locked load until it's unlocked. A load stays in the name of whoever entered it.
- **A load that has rolled in changes lane only with a later arrival,** no later than the current minute. In its first minute it may keep its arrival. So no change of lane takes a standing load off the floor until later. Each save is judged alone, and another can still change the arrival within a lane.
- **A load that has rolled in keeps its place in its lane's order,** for as long as it keeps its lane and arrival. One that's entered, moved or given another arrival, or whose departure changes before it rolls in, takes its place by the departure that it's saved with.
- **Only a floor manager or an admin marks a load as replanned,** and only in their own name. The mark stays while the load keeps its lane.

**What each action does**
- **A load is refused for want of room only if it doesn't fit,** and a move is refused for its time only if it breaks the rule on loads that have rolled in. That the last check on each save refuses nothing more is only tested.
- **A changed lane has its new length from then on,** and earlier hours keep their old lengths if it has loads. That "then" is the minute of the save is only tested.
- **A "Move to" button** changes that load's lane, and nothing else that anyone has entered. It never raises the count, unless it showed a rise at least as large. If the plan has changed meanwhile, it may save less than it showed.
- **"Apply" makes exactly its moves, or none,** and lowers the count by at least the saving that it showed. It changes no other load, and none that's locked, has rolled in, or has since got another lane, trolleys or times. Each moved load is marked with its old lane's name, until the form or a button changes its lane again.
- **"30 min late" puts off all of the pressed load's truck, or none of it.** Each load leaves exactly 30 minutes later, and is marked as changed by whoever pressed. One that has rolled in keeps its place in the lane's order, and nothing else changes. It goes through only if the pressed load still has the customer and the departure in the question, and the rise that it reports is the count's. That capitals and outer spaces don't matter in a name is only tested.

**What the screens are told**
- **One load blocks another** exactly when it enters the same lane later and is still there when the other leaves. Within a minute, the later is the one that was due to leave sooner as they went in, or else the one that was entered later. The order that a lane is drawn in agrees with that.
- **A trolley counts once** for each moment at which a load that it blocks leaves (share/pull_count.stet). The list of departures on Floor and Trucks adds up to that for the day. It's in order of time, has each leaving load once, and names just the loads that block those.
- **Floor and Trucks get every load that's in the store that day,** and Loads gets every one that didn't leave over a day ago, within the times that it's told it has. Each has its own planner, customer, lane, trolleys, times, place in the lane's order, lock and "Replanned" line, and true figures for "Trapped behind" and "Blocks".
- **The form and a load's own screen get every lane,** and are told truly whether the load fits there, and how much it would add to the count. A changed load is saved at the place in its lane's order that the form would weigh it at just then. For a new load that's only tested.
- **A suggested lane** has room for the whole stay, and saves just what it says, which is at least 1. No lane with room saves more. A load that's unlocked and still to come gets a suggestion whenever there's such a lane, and no other load does.
- **A replan proposes to move only** unlocked loads that aren't marked to be kept, and that arrive that day, at least 30 minutes after the current minute. Each move has its load's own customer, planner, trolleys, times and lane. The saving, and the day's figures before and after, are what those moves would give.

**Where the proofs stop.** These are only tested:
- That the screens show what they're told, that a button sends what its screen showed, and that the form saves what was typed.
- That a screen gets the day that it asked for, that Loads' months leave no gap, and where a Dutch day begins and ends.
- That a fair move, "Apply" or "30 min late" goes through, that a replan finds any moves, and that a screen gets its answer in time.
- The rest of what a screen is told, such as notes, lanes' lengths, spare places, which buttons to show, and which other loads a lane's verdict or a load's own screen names.

The proofs rely on Stet to say who is signed in, to give later loads later ids, to make one change at a time, and to save nothing of one that's refused.

## What's only tested
- That the count's definition is what happens on the floor, against a model that rolls trolleys in and out of generated lanes. Another plays generated days in which loads are entered, moved, corrected and put off as time passes.
- That a proposal can't be bettered by one move or swap, and has no idle move, against that model on generated days. How good it is beyond that is tested on one day of 48 loads.
- That a proposal's moves are in order of arrival, and that a planner is refused one.
- Each screen's figures, lists and drawings, against answers worked out by hand.
- That lanes of 1 to 60 are drawn whole, in Chromium at widths from 390 to 1,920 pixels.
- That an invitation ends when its sender is disabled or demoted, and no other does, against a model on generated runs.
- That a visitor sees nothing, and that planners can't see email addresses.
- Dutch time, including the nights on which the clocks change, and the forms on a device whose clock is wrong.
- That the form saves one person's whole day and time when two change them, also across a reload.
- Planners who save at once, screens that are out of date, lost replies, crashes and restarts.
- A peak week of some 1,750 loads in 30 lanes, on the built server, and that one of its days is replanned, and a truck of 570 loads put off, within five seconds each.
- A year of 250 loads a day in 30 lanes, on the built server: that Loads, Floor, the form and a load's own screen are answered within five seconds, and that Loads reaches every load.
- That a lane with 100,000 loads behind it doesn't stall a save, an offer, a replan or the start of a new release.

## Stet's parts
The page uses Stet's look, data_table, dialog, toasts, tooltips, icons, avatar and relative_time. It leaves these:
- **sortable,** since the order in a lane follows from the arrivals, and isn't anyone's to choose.
- **zoomable,** since the floor is drawn to the screen's width, and a load that's too narrow for its name has a tooltip.
- **data_table on Trucks, on Lanes and for a proposal's kept loads.** The first is a sheet in a fixed order that has to print whole, and the others are short lists that are edited in place.
- **data_table's paging on a server, for Loads.** Sorting a year by "Way out" would need every load's figures, so the server sends a month, and the table pages that.
- **`dialog.confirm` for "30 min late",** which uses the same widget's AlertDialog. `confirm` withdraws its question when someone else's change moves the pressed row, as a second report of the same delay does.
- **combobox for choosing a lane,** since the point is to compare all the lanes at once.

## Putting it online
Stet's pages are experimental.

For a hosting service, run `stet release --verify --target x86_64-linux-gnu` and then `stet deploy docker`, which adds a Dockerfile and out/backup. Ship everything in out/, and give it these settings. `stet doc DEPLOY BACKUPS` has the rest.
- HOST=0.0.0.0 serves other machines, and PORT is 8080 by default. HOSTS lists the names that people call it by, separated by commas, such as notes.example.com or a router's nas.lan or nas.fritz.box. The server refuses any other, apart from an address or a local name such as localhost.
- STET_BEHIND_PROXY=https says that a proxy in front of it handles TLS. With no proxy, as on a local network, set it to `none`. Passwords and cookies then travel unencrypted.
- DATA is the folder that it saves in, which has to be on a disk that lasts. After the first start, set DATA_THERE=1, so that it won't start empty if that disk is missing. Back it up with `out/backup --from FOLDER --to NEW_FOLDER`, and never with cp.
- ADMIN_EMAIL and ADMIN_PASSWORD add an admin. Use an address that's yours, since its mail can reset the password. If no admin can sign in, a new address adds another.
- SMTP is the mail relay's HOST:PORT, and SMTP_LOGIN is user:password@HOST if it needs a login. MAIL_FROM is the sender's address, and SITE_URL is where a mail's links lead.
