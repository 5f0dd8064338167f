# Notes

## Open questions
- **Should giving an invitee a role make the invitation yours?** It doesn't, since an invitation is its latest sender's. So if an admin raises the role of someone whom a colleague invited, and is then disabled, that invitation stays, with the higher role.

## Rules that must always hold

### Who may see and do what
| Who | May |
|-|-|
| A visitor | Sign in, join, or reset a password. They see nothing of the team. |
| A newcomer, who has joined but hasn't been let in | See and change their own name and hours. They see nothing of the team. |
| A member | Also see everyone's name, present offset and tally, and every call with what it costs each attendee. |
| A chair | Also see the ratings of the people they're planning for, book, cancel and bring back any call, record who came, see email addresses, and let in, invite and disable members. |
| An admin | Also give roles. |

### Hours
1. Only I can rate my hours, or set my offset or my time zone. Not even an admin can.
2. Only I and the chairs can see my ratings. Other members see just what each booked call costs me, and which hour was suggested for it. Nobody else is sent my time zone's name.

### Planning
3. The suggested hour is never in an attendee's forbidden hours, even in part.
4. For a single call, no other open hour would leave the highest tally among the attendees lower than the suggested one does.
5. If any hour is open, one is suggested.
6. No call is booked or brought back in an attendee's forbidden hours, or in the past, even by a chair who passes over the suggestion.
7. Nobody is booked into two calls at once.
8. A call costs each attendee what their own ratings said when it was first booked.
9. Once a call is booked, its time, its attendees and their points never change, whatever anyone rates later. It can be canceled, but never deleted.
10. A call has at least two attendees, all different, who were on the team and had saved their hours when it was first booked.

### Tallies
11. My tally is the sum of my points for the calls that I attended, however long ago. A call that I missed, that was canceled or that hasn't been recorded adds nothing, and no call counts twice. The planner and the chart go by the same tally.
12. Only a chair can book, change or cancel a call, or record who came. Nobody can record a call before it starts, or record someone who wasn't booked into it.

### The team
13. Only a chair can let in, disable or enable someone.
14. Someone whose invitation is withdrawn is off the team.
15. A member who has saved their hours is never removed or sent back to wait, so their name and tally stay.
16. Only chairs and admins see other people's email addresses.

### Time zones
17. If I've chosen a time zone, no call is suggested or booked in my forbidden hours as my clock will show them on that day.
18. Choosing or changing a zone never alters a call that's already booked, or anyone's tally.

### Series
19. On each date of a series, no other open hour would leave the highest expected total among the attendees lower than the suggested one does. My expected total is my tally, plus my points for every call that's booked but not yet recorded or canceled, plus my points for the earlier dates of the plan.
20. A series is booked whole, just as the chair saw it, or not at all.
21. No call in a series is in an attendee's forbidden hours on its own date, or at the same time as another of their calls.
22. A call's series and its place in it never change. Missing or canceling one call never moves or renumbers another.

### Bringing a call back
23. A call that's brought back has the time, attendees and points that it was booked with.
24. Only a chair can bring a call back, and only before it starts.

### Calendar files
25. Each time a call is canceled or brought back, or its title, link or agenda changes, its calendar file names the same event with a higher sequence number, in a mail and from "Add to my calendar" alike. So of two files for one call that differ in status or details, the later has the higher number. No call's number ever falls, even from one release to the next.

### Invitations
26. Nobody gets in by an invitation whose sender has since been disabled, or lost the right to send it.

### The chair's choices
27. What's booked has the attendees, dates and hours that the chair last chose.

## Other rules that a user would notice
- A call lasts an hour, and starts on the hour in UTC. The date that a chair chooses is a date in UTC.
- An hour is worth 0 to 5 points, or is forbidden. The same ratings hold on every day of the week.
- I have either a fixed offset, from UTC−12:00 to UTC+14:00 in quarter hours, or a named time zone. A zone that isn't known is refused, and nothing is saved.
- My hours offers my device's zone, and starts with it if I haven't saved any. A fixed offset stays until I choose a zone.
- The buttons for my device's zone, a fixed offset and my device's offset each replace whatever I've typed in "Time zone", and what the form then shows is what's saved. The first two are always offered while that field has words that aren't a zone's name.
- Each minute of a call goes by what my clock will show at that minute, even if it changes during the call. The call is forbidden if any minute is, and otherwise costs the highest rating that it touches.
- The planner gives local times and offsets for the hour that's being planned.
- I'm told if my device's offset isn't mine. With a zone, the two are compared at the same moment, so a clock change isn't a disagreement.
- An hour is open if it hasn't begun, is forbidden to no attendee, and no attendee has another call then.
- Hours that leave the same highest tally are ranked by the second highest, then the third, and so on. If they tie all the way, the earlier one comes first.
- A single call's suggestion goes by the tallies, so calls that are booked but not recorded don't sway it.
- A newcomer starts at 0, and tallies are never reset.
- Someone who wasn't booked into a call earns nothing from it.
- A chair may book any open hour. Members see which hour was suggested, and only chairs see the highest tally or expected total that it would have left.
- In both planners, Book waits until the plan on the screen answers the chair's latest choices, and says so. A refresh with the same choices doesn't hold it up. The booking dialog closes if the choices change behind it, as by the browser's Back button.
- If the hour that a chair chose for a single call isn't open, the planner says so, and offers the suggested one to choose instead.
- A booking is refused if its points, the tallies or the suggestion have changed since the chair saw them.
- A call's details and my hours stay on my device as a draft until I save them, discard them or sign out. The page also asks before I leave my hours unsaved.
- Attendees are emailed, with a calendar file, when a call is booked, canceled or brought back, unless it's already over or they've left.
- When a call's link is added, changed or removed, and the call is neither canceled nor over, each attendee who hasn't left gets one mail saying so, with their own time and a calendar file for that call alone. A late one isn't sent if the call is by then canceled or over, and otherwise gives the link as it is by then.
- A change to only the title or agenda isn't emailed. Saving the same details changes nothing.
- A call that's still to come is shown by what my clock will show then. Its list of attendees, and its mail, have each person's offset at its start, as known when it was booked.
- No name is refused for being in use. Where two people who have been let in, disabled or not, have the same name, a chair sees each one's email address beside it: in both planners, on a call's page, in "Who came?" and with the charts, but not in "The team right now". Names are the same if they differ only in capitals, or in spaces at the ends or repeated between words.
- Every member has a call's link unless it's canceled, or is both over and recorded.
- A chair can correct who came at any time, and can change a call's title, link and agenda. A call that has been recorded can't be canceled or brought back.
- Someone who is disabled can't be booked, but keeps their tally and their place in the calls that they were booked into.
- Someone who is invited, or is given a role, needn't be let in as well.
- An invitation can be withdrawn until it's accepted, which ends its link and frees the address.
- Disabling someone withdraws each of their invitations that hasn't been accepted, and lowering their role withdraws those that they could no longer send. Restoring the sender doesn't restore them, and accounts that were accepted earlier stay.
- An invitation is its latest sender's, and goes by the role that it gives now. Changing an invitee's role doesn't change who sent it.
- From 320 pixels up, a call's page shows each attendee's name, whole local time and points, and whether they came once that's recorded, with no sideways scrolling. A name that doesn't fit wraps.
- The planner's map scrolls sideways to the chosen hour if that's out of sight.
- "Call by call" joins each line to its owner's name, and pressing a name picks out that line.

### Series
- A series has a first date in UTC, a gap of 1 to 4 weeks, and 2 to 26 dates, which can't run past the year 9999. The form starts with 13 weekly dates from tomorrow. Only a chair can preview or book one.
- The dates are planned in order. Each has the open hours and points of a single call, and is ranked the same way, with expected totals in place of tallies.
- A chair may skip a date or choose another of its open hours, and may undo either. Later dates are ranked again, and keep the chair's choices. A choice stays with its date if the attendees or the other dates change. Picking the suggested hour undoes a choice, unless a newer preview is on its way.
- If an hour that the chair chose has closed, the preview says so, and the series can't be booked until they choose another hour, undo the choice or skip the date. Until then, later dates are ranked without that one.
- A date that's skipped or has no open hour is left out, and isn't replaced or numbered.
- Booking a series is refused if fewer than two calls remain, if an hour isn't open, or if any points, expected totals or suggestions have changed since the chair saw them.
- Every call gets the same title, link and agenda, and is then recorded, edited or canceled by itself. Its page gives its place, links to the others, and explains its hour by expected totals.
- On a booked call that hasn't begun, a chair can cancel it and all the later ones in its series that are booked at that moment, including any that were brought back.
- Booking a series, or canceling the rest of one, sends each attendee one mail and one calendar file, for just those calls. A mail that's late leaves out any that are over, and says which have been canceled since.
- "Date by date" fits six attendees at 1280 pixels, and says so when there are more to scroll to.

### Bringing a call back
- A canceled call that hasn't begun offers chairs "Bring back this call", which acts at once. It's the same call, with its page, details, reason, booker and place in its series, and its points count toward expected totals again.
- It stays canceled if its hour is now forbidden to an attendee, or one of them has another call then, and the chair is told who is in the way.
- It can come back though an attendee has been disabled. They keep their place and aren't mailed, and their forbidden hours and other calls still count.
- It can then be edited, recorded, canceled and brought back again. Calls that were canceled together come back one at a time.
- Each attendee gets one mail saying that it's back on, with their own time and points, and a calendar file for that call alone.
- Asking for a call that's already booked changes nothing and sends no mail. Nor does a request that's refused, which says why.
- A late mail about a cancellation leaves out any call that's back on, and a late mail that a call is back on isn't sent if it's canceled again.
