# Notes

## Open questions
- **Should members see which hour was suggested, and what it would have cost?** They see the hour, which shows that no attendee had forbidden it and hints at their ratings. Only chairs see the highest tally that it would have left. If Chitra's tally was 20, well above the others', and that figure is 23, it shows that the hour costs her 3, against rule 2. The figure is saved, so it can be shown to everyone if seeing what a chair's choice cost matters more.
- **Should calls that are booked, but not yet held, sway the suggestion?** The brief says that points count only for people who attended, so they don't. A chair who books a month of calls at once is therefore offered the same hour each time, and the same person can get every late call. The planner shows what each person has booked, and the chair may choose another hour.
- **Should a newcomer start at 0?** They do, so they get the awkward hours until they've caught up. Their forbidden hours still hold. Tallies are never reset.
- **Should someone who turns up uninvited earn points?** They don't, since the call was never priced for them.
- **Should an offset follow daylight saving?** The brief has members enter an offset, so it stays as they entered it, even for a call that's planned for after their clocks change. So a call can land in an hour that's really forbidden: 08:00 UTC is midnight at UTC−08:00, but 01:00 once the clocks there go forward. The page tells them when their device disagrees. The alternative is to save a time zone.
- **Should names be unique?** They aren't, and members can change their own at any time. The planner, the chart and the list of who came show only names, so a chair can't tell two Chitras apart there, and may give one the other's attendance. The alternative is to refuse a name that's in use, or to show chairs the addresses.

## Rules that must always hold

### Who may see and do what
| Who | May |
|-|-|
| A visitor | Sign in, join, or reset a password. They see nothing of the team. |
| A newcomer, who has joined but hasn't been let in | See and change their own name and hours. They see nothing of the team. |
| A member | Also see everyone's name, offset and tally, and every call with what it costs each attendee. |
| A chair | Also see the ratings of the people they're planning for, book and cancel any call, record who came, see email addresses, and let in, invite and disable members. |
| An admin | Also give roles. |

### Hours
1. Only I can rate my hours or set my offset. Not even an admin can.
2. Only I and the chairs can see my ratings. Other members see just what each booked call costs me, and which hour was suggested for it.

### Planning
3. The suggested hour is never in an attendee's forbidden hours, even in part.
4. No other open hour would leave the highest tally among the attendees lower than the suggested one does.
5. If any hour is open, one is suggested.
6. No call is booked in an attendee's forbidden hours, or in the past, even by a chair who passes over the suggestion.
7. Nobody is booked into two calls at once.
8. A call costs each attendee what their own ratings said when it was booked.
9. Once a call is booked, its time, its attendees and their points never change, whatever anyone rates later. It can be canceled, but never deleted.
10. A call has at least two attendees, all different, who were on the team and had saved their hours when it was booked.

### Tallies
11. My tally is the sum of my points for the calls that I attended, however long ago. A call that I missed, that was canceled or that hasn't been recorded adds nothing, and no call counts twice. The planner and the chart go by the same tally.
12. Only a chair can book, change or cancel a call, or record who came. Nobody can record a call before it starts, or record someone who wasn't booked into it.

### The team
13. Only a chair can let in, disable or enable someone.
14. Someone whose invitation is withdrawn is off the team.
15. A member who has saved their hours is never removed or sent back to wait, so their name and tally stay.

## Other rules that a user would notice
- A call lasts an hour, and starts on the hour in UTC. The date that a chair chooses is a date in UTC.
- An hour is worth 0 to 5 points, or is forbidden. The same ratings hold on every day of the week.
- Offsets run from UTC−12:00 to UTC+14:00, in quarter hours. If a call covers parts of two of my hours, it's forbidden if either is, and otherwise costs the higher of the two.
- An hour is open if it hasn't begun, is forbidden to no attendee, and no attendee has another call then.
- Hours that leave the same highest tally are ranked by the second highest, then the third, and so on. If they tie all the way, the earlier one comes first.
- A chair may book any open hour. The call then shows everyone that it wasn't the suggested one.
- A booking is refused if its points, the tallies or the suggestion have changed since the chair saw them.
- A call's details and my hours stay on my device as a draft until I save them, discard them or sign out. The page also asks before I leave my hours unsaved.
- Attendees are emailed, with a calendar file, when a call is booked or canceled, unless it's already over or they've left. A change to its title, link or agenda isn't emailed.
- A call that's still to come is shown by my offset today. Its list of attendees, and its mail, have the offsets from when it was booked.
- Every member has a call's link until it's canceled, or is both over and recorded.
- A chair can correct who came at any time, and can change a call's title, link and agenda. A call that has been recorded can't be canceled, and a canceled one can't be brought back.
- Someone who is disabled can't be booked, but keeps their tally and their place in the calls that they were booked into.
- Someone who is invited, or is given a role, needn't be let in as well.
- An invitation can be withdrawn until it's accepted, which ends its link and frees the address.
