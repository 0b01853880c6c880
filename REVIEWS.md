# Reviews

Bugs 1 to 5 below have since been fixed. The questions for the owner stand.

## 2027-01-09, at e6299b1
I ran the built server, directly and through its page in Chromium. In the cases below, Ana and Bo are technicians. The array has 61 tanks, named T15 to T95, so under Tanks, T17 is on the first page and T55 on the second.

### Bugs, worst first

#### 1. A report overwrites a colleague's newer one, if another tank is ticked in between
**Input.** All the tanks are unreported.
1. Under Tanks, Ana ticks T17 and goes to the second page.
2. Bo reports T17 down with a water leak, and the note "Liner torn". Ana's screen shows nothing of it.
3. A few seconds later, Ana ticks T55 and presses "Report 2 working".

**Right answer.** It's refused, and T17 stays down. NOTES.md says that a report or a removal "is refused if anything has been done to the tank since the person saw it". It is refused if she ticks both tanks before Bo's report.

**What it did.** It saved both as working, with no question or warning. The leaking tank left the ranking, and now counts as working.

With the same order of steps, these went through too:
- Both tanks are down with "Radio link", and Bo changes T17's note to "Own antenna snapped". Ana's "Report 2 working" cleared it. Her "Report 2 down" replaced it, with only the usual notice that it replaces their fault and notes.
- A coordinator's "Remove 2 tanks" removed a tank that had been reported down since it was ticked.

#### 2. A pasted list loses tanks, if a column that isn't needed has ditto marks
**Input.** Under Layout, paste this, with a tab for each →.

    number→name→column→row→remarks
    101→Alba→10→0→New battery
    102→Beto→11→0→"
    103→Cira→12→0→"
    104→Dino→13→0→

**Right answer.** Four tanks, since NOTES.md says that columns that the list doesn't need are ignored. Failing that, a refusal, since it also says that tanks imported together "are all saved, or none are".

**What it did.** It said "Added 3 tanks", as a success, and Cira isn't in the array. Every row after one such mark is lost, up to and including the row with the next. The count is the only sign, which is easy to miss in a list of 1,800.

#### 3. A good list is refused for a blank row, or a column that isn't needed
**Right answer.** Each of these adds its tanks. NOTES.md says "A pasted list's blank rows, and any columns that it doesn't need, are ignored."

**What it did.** It refused them all, and saved nothing. Here `\t` is a tab, and `\n` a line break.

| Input | The refusal |
|-|-|
| An inch mark in a remark: `number\tname\tcolumn\trow\tremarks\n1\tAlba\t0\t0\t2" pipe` | an unquoted cell contains a quote, on line 2 |
| A blank first row in a CSV file: `,,,\nnumber,name,column,row\n1,Alba,0,0` | Start with a line of headings |
| Two spare columns with one heading: `number,name,column,row,date,date\n1,Alba,0,0,a,b` | two columns have the same name |
| A spare heading on two lines: `number\tname\tcolumn\trow\t"Installed\non"\n1\tAlba\t0\t0\t2004` | an unquoted cell contains a quote, on line 1 |
| A spare heading with commas: `number\tname\tcolumn\trow\tbattery, panel, radio, gps, pmt, other\n1\tAlba\t0\t0\tx` | a row has a different number of cells than the header |
| A line with only a space: `number,name,column,row\n1,Alba,0,0\n \n2,Beto,1,0` | a row has a different number of cells than the header |

### For the owner to decide
I saw each of these. They follow the rules as they're written, but could hurt someone.
- **Should the logbook tell apart people who share a name?** Ana changed her name to "Bo", reported a tank down, and changed it back. The entry says "Bo" for good. No screen shows which account made it, or that she ever had that name.
- **Should "Report working" ask before it clears an older fault?** T15 was down with "Radio link", for a snapped antenna. A tower's report of the same fault rightly left it out. Reporting the tower's tanks working then cleared T15 too, with no question. So did ticking one unreported tank and one that leaked.
- **Should a repair count while its tower is still down?** Ana had claimed T27's battery, so the tower's report left it out. Her confirmation made it working, while the tower's other tank stayed down.
- **Should invitations from before senders were recorded end?** On the release at 6c3c070, a coordinator invited a second address as a coordinator. After the upgrade she was disabled, and that link still joined as a coordinator. README.md warns of this, but People doesn't say which invitations are the old ones.
- **Should a role outlast the coordinator who gave it to someone who hasn't joined?** Cora made a coordinator of an observer whom someone else had invited. Once Cora was disabled, the invitation still stood, as a coordinator's.
- **Is an invisible name blank?** A name that's only a direction mark (U+200E), a soft hyphen or U+3164 is accepted. With the first, Visits headed that person's route ", today".

### Tried, with nothing wrong
- 120 random outings against trying every choice, ties included, and a trip from the planner through to its confirmed repairs.
- A stranger, an observer and a technician calling what isn't theirs, a coordinator demoting or disabling themselves, and a disabled person's open page.
- Three people claiming one tank at once, a repeated request, double clicks, and two edits of one tank.
- Killing the server, restarting it during a confirmation, and restarting it once the first coordinator had been demoted.
- Names that are blank, too long or HTML, an address invited again in capitals, and lists with a byte order mark, CRLF, repeated tanks or bad numbers.
- 1,801 tanks with 600 down. The board, a trip of 100, Tanks, Layout and the logbook each opened within three seconds.

## 2027-01-09, a second look, at b94f836
The code is as it was for the review above, so that one's bugs are still open. I ran the built server and its page in Chromium, and used scenes where time had to pass or the network fail. Ana, Bo and the 61 tanks are the same.

### Bugs, worst first
These break the same rule as bug 1 above. But that one needs Ana to tick another tank, and here she does nothing between Bo's changes and her decision. So try them too once it's fixed. Leave a second or two between Bo's steps, so that her page gets each one.

#### 4. A report clears a colleague's newer fault, if he has also claimed the tank or reported one working
**Input.** T25 is down with "Radio link".
1. Under Tanks, Ana ticks T25 and goes to the second page.
2. Bo claims T25, edits its fault to a water leak with the note "Liner torn", and releases it. Ana's screen ends up just as it was.
3. Ana presses "Report 1 working".

**Right answer.** It's refused, and T25 stays down. NOTES.md says that a report "is refused if anything has been done to the tank since the person saw it, even something that was undone". It is refused if Bo only edits the fault.

**What it did.** It saved the leaking tank as working, with no question or warning.

These went through too:
- In step 2, Bo instead reports the tank working, and then down with the leak.
- T17, T18 and T19 are down with "Radio link". Ana searches for "radio" and ticks all three. Bo changes T18's note to "Own antenna snapped", and then reports T17 working. Ana's "Report 2 working" cleared T18. Without Bo's report on T17, she's refused.

#### 5. A claim takes a tank whose fault has changed, if a colleague has also made a claim
**Input.** T54, T55 and T56 are down with "Battery".
1. Ana opens the trip `/?trip=54-55-56`.
2. Bo edits T55's fault to a water leak, and then claims T56.
3. Ana presses "Claim the other 2", and then "Claim".

**Right answer.** It's refused once, as it is if Bo only edits the fault. NOTES.md says "Nobody claims a tank that has changed since they saw it."

**What it did.** It claimed both, with no warning in the form or afterward. The trip's list does show the new fault, but unless she rereads it she takes a battery to a leak.

The same happens in one tank's panel, if Bo claims that tank, edits its fault and releases it before she presses "Claim this repair".

### For the owner to decide
I saw each of these. No written rule forbids them, but they could hurt someone.
- **Should ticks last through a search?** Under Tanks, Ana searched for 17 and ticked it, and then did the same for 55. She was offered "Report 1 down", and nothing said that T17 had been unticked. "Reset" unticks too. So a tower's tanks can't be gathered by number, except by paging through the array.
- **Should "Make technician" ask first, as "Make observer" does?** One press on a coordinator ended the invitation that she had sent, and the invited person left People with no message. "Make coordinator" doesn't ask either, though that person can then disable whoever pressed it.
- **Should People say that an invitation has expired?** After eight days the link was refused, but the person was still just marked "invited".
- **Should finding a tank take it off a trip?** Picking one in "Find a tank" that was already on the trip removed it, with no message.

### Tried, with nothing wrong
- What the page draws, against a separate recount, for 12 random sets of outages in an array with gaps. That was 60 trips with their order, legs, gains and suggestions, each set's route under Visits, and its whole ranking, ties included.
- A logbook of 12,302 entries among 1,801 tanks, written by four people at once as they changed their names. Its pages had every entry once, under the right name, and its changes added up to the count. It was the same after killing the server, which restarted in under a second.
- Midnight with Visits and a claim's form open, a visit 90 days ahead, and devices in the farthest time zones.
- A stale report made offline, and signing in again with a half-typed note.
- Joining in a browser where someone else is signed in, a used link, and changing a password.
- Mail with no settings, with the relay down until after a restart, and with a SITE_URL that has a port, a path or a final slash. An invitation that was withdrawn while it waited wasn't sent.
- An ADMIN_EMAIL that's a member's or an invited person's, two servers on one folder, and a missing folder with DATA_THERE. With its data file cut short, the server starts without the later changes, and its log says so.
- A tank that's moved or removed while its form is open, two coordinators adding one number, odd addresses, and the board and Tanks on a phone with 1,801 tanks.

I couldn't try a backup, or `stet release`'s `--verify`, since this copy of Stet lacks the tools for `stet deploy docker` and for verifying.
