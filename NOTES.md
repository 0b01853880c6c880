# Notes

## Rules that always hold
### Who may do what
- Only invited people may look. Someone who isn't signed in sees nothing and changes nothing.
- An **observer** sees the array, the ranking, the visits and the logbook, and changes none of them. They can ask for an outing, like anyone who is signed in.
- A **technician** also reports tanks as working or down, claims repair visits, and confirms, reschedules or releases their own.
- A **coordinator** does all that a technician does. Only a coordinator adds, renames, moves or removes a tank, sets or moves the base, releases someone else's claim, invites people, gives roles, or sees email addresses.
- A name is only changed by that person or by a coordinator, and that never changes who holds a claim, or what anyone may do.
- Nobody joins by an invitation whose recorded sender has since been disabled or stopped being a coordinator. It ends as though withdrawn, and restoring the sender doesn't restore it.

### Counting
- A hexagon counts only when all seven of its tanks are reported working. A tank that nobody has reported on yet isn't working, and nor is a gap in the layout.
- Every gain shown is exactly what the count would rise by if only those repairs were confirmed. So a pair or a longer trip never counts a hexagon twice.
- A claimed repair adds nothing until it's confirmed, either to the count or to another repair's gain.
- The ranking lists each tank that's down and each pair, once, and nothing else. A pair is two tanks that some hexagon lacks alone, so they may be next to each other or two steps apart. One with a claimed tank stays listed, with the gain of repairing both, and names the holder.

### Reports and claims
- A tank's fault is replaced or cleared only by a report whose down tanks all share that fault, by someone's saying that fault is over, or by its confirmed repair. A confirmation says that the whole tank works, even if its radio tower is still down.
- Nobody reports on, removes or claims a tank without being told that someone else has changed it since they chose it. Nobody claims one that has changed since they saw it.
- Only a tank that's down can be claimed, and nobody claims one in someone else's name.
- Only one technician holds a tank's claim, and it never passes to another without being released.
- Only its holder changes a claim, though a coordinator can release it. A claimed tank only becomes working when its holder confirms the repair.
- A claimed tank isn't moved or removed.
- A claim is only held by someone who can confirm it. So someone who is disabled, or made an observer, loses their claims.
- No visit is planned for a day that has passed.

### Routes and outings
- A route visits each stop once, its total is the sum of its legs, and no other order is shorter.
- A proposed outing has only unclaimed tanks that are down with a ticked fault, and never exceeds the stops or steps asked for.
- Planning saves and reserves nothing.

### Records
- No two tanks share a number or a site.
- Every change to a tank is in the logbook, under the name of whoever made it. Tanks that change together share an entry, which says what happened to them, when, and how many hexagons were complete afterward.
- Nothing in the logbook is ever changed or removed, and an entry keeps the name that its author had then.
- A pasted list adds a tank for every row that isn't blank, or adds none and says why. README.md gives its format.

## Other rules that you'd notice
### Outdated decisions
- A report, a removal or a claim is refused once if someone else has done anything to one of its tanks since the person chose that tank, even something that was undone or only repeated a report. The refusal names the changed tanks, or three of them and how many more. The ticks and anything typed stay.
  - **When a tank is chosen.** Under Tanks, it's when it's ticked, so ticking it again starts afresh for that tank alone. Elsewhere, it's when the open panel or trip first offers that button for it. Taking a tank off a trip and adding it again doesn't start afresh, but opening the trip again does.
  - **Which tanks count.** Those of "Report working" are just the ones that its button counts. Those of a report down include any that it leaves out.
  - **An open form.** If a tank is removed or leaves the search, a report down is refused once, and then goes on without it. A claim keeps to the tanks that it opened on, and is refused for as long as one of them can't be claimed, saying why or who holds it. Its form says where a changed tank now stands, and what its fault is.
  - **The person's own change** stops nothing, unless it was made on another device and hasn't reached this page.
- A confirmation, a change of day or a release is refused if anything has been done to the tank since the person saw it.
- A holder's new name isn't a change to their tanks, so it stops no decision.

### Reports and claims
- Tanks that are claimed or reported together are all saved, or none are, apart from those that a report leaves out.
- A report of tanks down leaves out those that are already down, claimed or not. They stay exactly as they were, and aren't in its entry. The form says how many beforehand, and if that's all of them, nothing is saved.
- The exception is a new diagnosis. When all the chosen tanks, one or several, are down with the same fault, the report replaces their fault and notes, and the form says so. Their claims, and the times that they went down, stay. "Cause unknown" is a fault like any other.
- A report of tanks working leaves out those that are claimed or already working, and includes those that are unreported. If its down tanks have more than one fault, it first asks which are over. Each is listed with its number of tanks, none is ticked, and at least one has to be. Tanks with the others stay as they are.
- Days are the observatory's, three hours behind UTC. A visit can be planned up to 90 days ahead. Once its day has passed, the claim stays, marked overdue.

### The board
- Pairs and single tanks are ranked together, by gain. Ties go to fewer tanks, then the longest outage, then the lowest numbers. A repair that restores nothing is listed last.
- "Find a tank" lists up to eight, starting with one whose whole number or name was typed.
- While a trip is open, picking a tank that's down, on the map or in "Find a tank", adds it to the trip or takes it off. Picking any other opens its panel in place of the trip.
- A trip suggests up to three unclaimed repairs, within six steps of one of its tanks.

### Routes and outings
- The base can be at any site that a tank could have, occupied or not. It's marked on the maps, affects no hexagon, and isn't in the logbook. It can be moved, but not taken away. Until it's set, there are no routes, and the planner says that it needs one.
- Distance is in steps from neighbor to neighbor, across gaps too.
- A trip of up to eight tanks is listed in driving order, from the base and back. Of equally short orders, it takes the one with the lower number at the first stop where they differ. Each stop shows its place, the steps to reach it, its fault and note, and the hexagons restored so far. Then come the steps home, the total, and a count of each fault. The map draws the route and numbers its stops. A longer trip says that it's too long to order.
- The planner is given the most stops (1 to 5, at first 4), the most steps there and back (1 to 999, at first 60), and the faults that the person is equipped for (at least one, at first all). It refuses anything else, saying why.
- The best outing restores the most hexagons. Ties go to fewer stops, then fewer steps, then the longest outage, then the lowest numbers. If nothing within the limits restores a hexagon, the planner says so and proposes nothing.
- With up to 60 tanks to choose from within half the steps of the base, the proposal is the best. With more it says that it may not be, and restores at least as much as any row of the ranking that it could have chosen. It comes within three seconds with 1,801 tanks, however many are down.
- A proposal opens as an ordinary trip. Going back to the planner keeps what was entered, until the page is reloaded. The warning that it may not be the best is part of its address, and goes once the trip is changed.
- Visits groups each person's claims by day, soonest first. Each day has its own route and gain, and opens that route on the map. An overdue day stays apart from today, and starts from the base.
- Today's route starts from the tank whose repair that person last confirmed today, if it's still in the array, and otherwise from the base. On the map it follows their later repairs, and keeps its start when it's changed. Every route ends at the base.

### The layout and the logbook
- The sample array can only be loaded while there are no tanks.
- A tank keeps its report when it's renamed or moved, since a move corrects the map. Its number never changes.
- A tank's panel shows its latest 30 entries. One that's given a removed tank's number starts with no history, and the other's entries stay in the logbook.
- An entry about more than three tanks says how many, and each of them has it in its own history. Anyone who is signed in can open it, from either place, and read every tank's number with the name it had then, in order of number. A tank that has since been removed isn't a link.

### People
- A name can't be blank or longer than 100 characters, and is otherwise saved as it was typed. Anyone can change their own under Your account, with no password. Under People, a coordinator can change anyone's, even if they're disabled or only invited, and an invitation keeps its link. Open pages show the new name without a reload.
- Of two changes to one person, whether to their name, role or account, the later stands, with no warning.
