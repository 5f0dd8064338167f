# Notes

## Rules that must always hold

### Who may see and do what
What each row adds is refused to everyone above it.

| Who | May |
|-|-|
| A visitor | Sign in, join, or reset a password. They see nothing of the team. |
| A newcomer, who has joined but hasn't been let in | See and change their own name and hours. They see nothing of the team. |
| A member | Also see everyone's name, present offset and tally, and every call with its suggested hour and what it costs each attendee. |
| A chair | Also see email addresses and the ratings of the people they're planning for. Plan, book, change, cancel and bring back any call or series, and record who came. Let in, invite, disable and enable members. |
| An admin | Also give roles, and invite, disable and enable chairs and other admins. |

1. Only I can rate my hours, or set my offset or my time zone. Not even an admin can. Nobody else is sent my time zone's name.
2. A member who has saved their hours is never removed or sent back to wait, so their name and tally stay.
3. Someone whose invitation is withdrawn is off the team. Nobody gets in by an invitation whose sender has since been disabled, or lost the right to send it.

### Choosing an hour
An hour is *open* if it hasn't begun, no attendee has forbidden any minute of it as their clock will show it on that day, and no attendee has another call then.

4. No call is suggested, booked or brought back in an hour that isn't open. That holds on each date of a series, and for a chair who passes over the suggestion. So nobody is booked into a forbidden hour, or into two calls at once.
5. If any hour is open, one is suggested. No other open hour would leave the highest tally among the attendees lower, or on a date of a series, the highest expected total.
6. What's booked has the attendees, dates and hours that the chair last chose. A series is booked whole, just as the chair saw it, or not at all.

### A booked call
7. A call has at least two attendees, all different, who were on the team and had saved their hours when it was first booked. It costs each of them what their own ratings said then.
8. Its time, its attendees, their points, its series and its place in that never change, whatever ratings or time zone anyone chooses later, and whichever calls are missed, canceled or brought back. It's never deleted.
9. Nobody can record a call before it starts, or record someone who wasn't booked into it.
10. Each time a call is canceled or brought back, or its title, link or agenda changes, its calendar file names the same event with a higher sequence number, in a mail and from "Add to my calendar" alike. So of two files for one call that differ in status or details, the later has the higher number. No call's number ever falls, even from one release to the next.

### Tallies
11. My tally is the sum of my points for the calls that I attended, however long ago. A call that I missed, that was canceled or that hasn't been recorded adds nothing, and no call counts twice. The planner and the chart go by the same tally.
12. My expected total is my tally, plus my points for every call that's booked but not yet recorded or canceled, plus my points for the earlier dates of the series that's being planned.

## Other rules that a user would notice

### My hours
- The same ratings hold on every day of the week.
- A fixed offset is from UTC−12:00 to UTC+14:00, in quarter hours. A time zone that isn't known is refused, and nothing is saved.
- My hours offers my device's zone, and starts with it if I haven't saved any hours.
- The buttons for my device's zone, a fixed offset and my device's offset each replace whatever I've typed in "Time zone", and what the form then shows is what's saved. The first two are always offered while that field has words that aren't a zone's name.
- I'm told if my device's offset isn't mine. With a zone, the two are compared at the same moment, so a clock change isn't a disagreement.
- A call's details and my hours stay on my device as a draft until I save them, discard them or sign out. The page also asks before I leave my hours unsaved.

### Planning
- A call lasts an hour, and starts on the hour in UTC. The date that a chair chooses is a date in UTC.
- A call costs me the highest rating that any of its minutes touches, even if my clock changes during it.
- Hours that leave the same highest tally are ranked by the second highest, then the third, and so on. If they tie all the way, the earlier one comes first.
- The planner gives local times and offsets for the hour that's being planned. Its map scrolls sideways to the chosen hour if that's out of sight.
- In both planners, Book waits until the plan on the screen answers the chair's latest choices, and says so. A refresh with the same choices doesn't hold it up. The booking dialog closes if the choices change behind it, as by the browser's Back button.
- If the hour that a chair chose for a single call isn't open, the planner says so, and offers the suggested one to choose instead.
- A call or a series is refused if any of its points, tallies, expected totals or suggestions has changed since the chair saw it.

### Series
- A series has a first date, a gap of 1 to 4 weeks, and 2 to 26 dates, which can't run past the year 9999. The form starts with 13 weekly dates from tomorrow.
- A chair may undo a skip or a chosen hour. After any such change the later dates are ranked again, and keep the chair's choices. A choice stays with its date if the attendees or the other dates change. Picking the suggested hour undoes a choice, unless a newer preview is on its way.
- If an hour that the chair chose has closed, the preview says so, and the series can't be booked until they choose another hour, undo the choice or skip the date. Until then, later dates are ranked without that one.
- A date that's skipped or has no open hour is left out, and isn't replaced or numbered. A series is refused if fewer than two calls remain.
- Every call gets the same title, link and agenda, and is then recorded, edited or canceled by itself. Its page gives its place, links to the others, and explains its hour by expected totals.
- On a booked call that hasn't begun, a chair can cancel it and all the later ones in its series that are booked at that moment, including any that were brought back.
- "Date by date" fits six attendees at 1280 pixels, and says so when there are more to scroll to.

### After booking
- Only chairs see the highest tally or expected total that a call's suggested hour would have left.
- A call that's still to come is shown by what my clock will show then. Its list of attendees, and its mail, have each person's offset at its start, as known when it was booked.
- From 320 pixels up, a call's page shows each attendee's name, whole local time and points, and whether they came once that's recorded, with no sideways scrolling. A name that doesn't fit wraps.
- Every member has a call's link unless it's canceled, or is both over and recorded.
- A chair can correct who came at any time, and can change a call's title, link and agenda. Saving the same details changes nothing. A call that has been recorded can't be canceled or brought back.
- "Call by call" joins each line to its owner's name, and pressing a name picks out that line.

### Bringing a call back
- "Bring back this call" acts at once. The call keeps its page, details, reason and booker, and can be edited, recorded, canceled and brought back again. Calls that were canceled together come back one at a time.
- A request that's refused says why, and names anyone who is in the way. Neither that nor a request for a call that's already booked changes anything or sends any mail.
- A call can come back though an attendee has been disabled. Their forbidden hours and other calls still count.

### Mail
- Each attendee gets one mail, with their own time and a calendar file, when a call is booked, canceled or brought back, or its link is added, changed or removed. Nothing else about a call is mailed.
- The mail for a call that's booked or back on also gives the attendee's points.
- Nobody is mailed once they've left, or about a call that's over, or about the link of one that's canceled.
- Booking a series, or canceling the rest of one, sends one mail and one file for just those calls. Any other mail is for one call alone.
- A late mail says how things stand when it's sent. A booking's says which of its calls have been canceled since, and a cancellation's leaves out any that are back on. One that a call is back on, or about its link, isn't sent if the call is by then canceled. One about a link gives the link as it is by then.

### People
- A newcomer's tally starts at 0. Someone who is invited, or is given a role, needn't be let in as well.
- Someone who is disabled can't be booked, but keeps their tally and their place in the calls that they were booked into.
- An invitation can be withdrawn until it's accepted, which ends its link and frees the address.
- Disabling someone withdraws each of their invitations that hasn't been accepted, and lowering their role withdraws those that they could no longer send. Restoring the sender doesn't restore them, and accounts that were accepted earlier stay.
- An invitation is its latest sender's, and goes by the role that it gives now. Changing an invitee's role doesn't make the invitation yours, so it stays, with that role, if you're then disabled.
- No name is refused for being in use. Where two people who have been let in, disabled or not, have the same name, a chair sees each one's email address beside it: in both planners, on a call's page, in "Who came?" and with the charts, but not in "The team right now". Names are the same if they differ only in capitals, or in spaces at the ends or repeated between words.
