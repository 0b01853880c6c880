# Notes

## Open questions
- **May a list also be refused when a whole tank is hidden across several quoted cells?** The rule on quoted cells alone loses a tank if ditto marks fill several columns. With seven headings, `1,Alba,0,0,",","` and then `2,Beto,1,0,x,",y` read as one good row, whose cells each have too few separators to be refused. No row may be lost, so for now that's refused too, as README.md describes.

## Rules that always hold
### Who may do what
- Only invited people may look. Someone who isn't signed in sees nothing and changes nothing.
- An **observer** sees the array, the ranking, the visits and the logbook, and changes none of them. They can ask for an outing, like anyone who is signed in.
- A **technician** also reports tanks as working or down, claims repair visits, and confirms, reschedules or releases their own.
- A **coordinator** does all that a technician does. Only a coordinator adds, renames, moves or removes a tank, sets or moves the base, releases someone else's claim, invites people, gives roles, or sees email addresses.
- A name is only changed by that person or by a coordinator.
- Changing a name never changes who holds a claim, or what anyone may do.
- Nobody joins by a new invitation whose last sender has since been disabled or stopped being a coordinator.

### Counting
- A hexagon counts only when all seven of its tanks are reported working. A tank that nobody has reported on yet isn't working, and nor is a gap in the layout.
- A repair's gain is the number of hexagons that aren't complete now and would be after it.
- The gain of a pair, or of a longer trip, never counts a hexagon twice.
- A claimed repair adds nothing until it's confirmed, either to the count or to another repair's gain.
- Every gain shown is exactly what the count would rise by if only those repairs were confirmed.
- A pair is two tanks that some hexagon lacks alone, so they may be next to each other or two steps apart.
- The ranking lists each tank that's down and each pair, once, and nothing else. Pairs and single tanks are ranked together, by all the hexagons that each restores.
- A pair with a claimed tank stays listed, with the gain of repairing both, and names the holder.

### Faults
- A tank's fault is replaced or cleared only by a report whose down tanks all share that fault, by someone's saying that fault is over, or by its confirmed repair.
- Confirming a repair says that the whole tank works, even one that was left out of a tower's report.

### Changes by others
- Nobody reports on, removes or claims a tank without being told that someone else has changed it since they chose it.

### Claims
- Only one technician holds a tank's claim, and it never passes to another without being released.
- Only a tank that's down can be claimed, and nobody claims one in someone else's name.
- Nobody claims a tank that has changed since they saw it.
- A claimed tank only becomes working when its holder confirms the repair. The holder alone confirms it, and nobody else has to agree.
- Only its holder changes a claim, though a coordinator can release it.
- A claimed tank isn't moved or removed.
- A claim is only held by someone who can confirm it. So someone who is disabled, or made an observer, loses their claims.
- No visit is planned for a day that has passed.

### Routes and outings
- A route visits each stop once, its total is the sum of its legs, and no other order is shorter.
- A proposed outing has only unclaimed tanks that are down with a ticked fault, and never exceeds the stops or steps asked for.
- Planning saves and reserves nothing.

### Records
- No two tanks share a number or a site.
- Every change to a tank is in the logbook, under the name of whoever made it. Tanks that change together share an entry, which says what happened to them, when, and how many hexagons were complete afterward.
- Nothing in the logbook is ever changed or removed.
- An entry keeps the name that its author had then.
- A pasted list adds a tank for every row that isn't blank, or adds none and says why.

## Other rules that you'd notice
- Tanks that are claimed, reported or imported together are all saved, or none are, apart from those that a report leaves out.
- A report or a removal is refused if someone else has done anything to one of its tanks since the person chose that tank, even something that was undone or only repeated a report. The refusal names the changed tanks, or three of them and how many more. The ticks and anything typed stay, and the same changes don't refuse it again.
- Under Tanks, a tank is chosen when it's ticked, so unticking it and ticking it again starts afresh for that tank alone. Elsewhere it's chosen when its panel first offers that report or removal.
- The tanks of "Report working" are just those that its button counts. Those of a report down include any that it leaves out. If one is removed or leaves the search while that form is open, the form stays, and is refused once.
- A claim is refused once if someone else has done anything to one of its tanks since the open trip or panel first offered that tank to claim. Taking it off the trip and adding it again doesn't start afresh, but leaving the trip and opening it again does.
- A confirmation, a change of day or a release is refused if anything has been done to the tank since the person saw it.
- A change to a tank that wasn't chosen stops nothing. Nor does the person's own, unless it was made on another device and hasn't reached this page.
- A refused claim says why, and names whoever has claimed one of its tanks. Its form says where a changed tank now stands and what its fault is, and the trip can then be claimed as it is.
- Repairs with the same gain are ranked by fewer tanks, then by the longest outage, then by the lowest numbers. A repair that restores nothing is still listed, last.
- Days are the observatory's, three hours behind UTC. A visit can be planned up to 90 days ahead.
- A claim doesn't expire. Once its day has passed, it's marked overdue.
- A report of tanks down leaves out those that are already down, claimed or not. They stay exactly as they were, and aren't in its entry. The form says how many beforehand, and if that's all of them, nothing is saved.
- The exception is a new diagnosis. When all the chosen tanks, one or several, are down with the same fault, the report replaces their fault and notes, and the form says so. Their claims, and the times that they went down, stay. "Cause unknown" is a fault like any other.
- Reporting a selection of tanks as working leaves out those that are claimed or already working, and includes those that are unreported.
- If the down tanks that such a report covers have more than one fault, it first asks which are over. Each is listed with its number of tanks, none is ticked, and at least one has to be. Tanks with the others stay as they are.
- A pasted list's blank rows, and any columns that it doesn't need, are ignored. A row of only spaces and the list's own separators is blank, even above the headings. Spare headings may repeat, but a needed one may not. A refusal gives a line's number as it was pasted.
- The sample array can only be loaded while there are no tanks.
- An entry about more than three tanks says how many, and each of them has it in its own history. Anyone who is signed in can open it, from either place, and read every tank's number with the name it had then, in order of number. A tank that has since been removed isn't a link.
- The search lists up to eight tanks, starting with one whose whole number or name was typed.
- A trip suggests up to three unclaimed repairs, within six steps of one of its tanks.
- The base can be at any site that a tank could have, occupied or not. It's marked on the maps, affects no hexagon, and isn't in the logbook. It can be moved, but not taken away. Until it's set, there are no routes, and the planner says that it needs one.
- Distance is in steps from neighbor to neighbor, across gaps too.
- A trip of up to eight tanks is listed in driving order, from the base and back. Of equally short orders, it takes the one with the lower number at the first stop where they differ. Each stop shows its place, the steps to reach it, its fault and note, and the hexagons restored so far. Then come the steps home, the total, and a count of each fault. The map draws the route and numbers its stops. A longer trip says that it's too long to order.
- The planner is given the most stops (1 to 5, at first 4), the most steps there and back (1 to 999, at first 60), and the faults that the person is equipped for (at least one, at first all). It refuses anything else, saying why.
- The best outing restores the most hexagons. Ties go to fewer stops, then fewer steps, then the longest outage, then the lowest numbers. If nothing within the limits restores a hexagon, the planner says so and proposes nothing.
- With up to 60 tanks to choose from within half the steps of the base, the proposal is the best. With more it says that it may not be, and restores at least as much as any row of the ranking that it could have chosen. It comes within three seconds with 1,801 tanks, however many are down.
- A proposal opens as an ordinary trip. Going back to the planner keeps what was entered, until the page is reloaded. The warning that it may not be the best is part of its address, and goes once the trip is changed.
- Visits groups each person's claims by day, soonest first. Each day has its own route and gain, and opens that route on the map. An overdue day stays apart from today, and starts from the base.
- Today's route starts from the tank whose repair that person last confirmed today, if it's still in the array, and otherwise from the base. On the map it follows their later repairs, and keeps its start when it's changed. Every route ends at the base.
- A tank keeps its report when it's renamed or moved, since a move corrects the map. Its number never changes.
- A tank's panel shows its latest 30 entries. One that's given a removed tank's number starts with no history, and the other's entries stay in the logbook.
- When someone is disabled or stops being a coordinator, each unaccepted invitation that they were the last to send ends, as though withdrawn. Restoring them doesn't restore it, and people who have joined are unaffected. One that was sent before senders were recorded stays until it's withdrawn.
- Of two coordinators' changes to one person, the later stands, with no warning.
- A name can't be blank or longer than 100 characters. Anything else is saved as it was typed, and two people may share one. Everyone whom ADMIN_EMAIL adds starts as "Coordinator".
- Anyone who is signed in can change their own name under Your account, with no password. Under People, a coordinator can change anyone's, even if they're disabled or only invited. That sends no mail, and the invitation keeps its link and its sender.
- Of two changes to one person's name, the later stands, with no warning. Saving the same name again is harmless.
- A new name shows at the top of that person's page, under People and on their claims, without a reload. The logbook only uses it for what happens afterward.
- A holder's new name isn't a change to their tanks, so no decision about one is refused for it.
