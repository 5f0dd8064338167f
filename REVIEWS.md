# Reviews

## 9 January 2027, at 31741fb

### What was tried
- **On the built server:** the planner's points and ranking for 597 zones on eight dates, most with a clock change, against Python's `zoneinfo`. They agree but for 14 names in Canada, Cuba, Moldova, Morocco and Western Sahara. Python's rules were the older 2025b, so those are unchecked.
- **Also there:** a stranger and a member on chairs' routes, two chairs racing to cancel and bring back a call, a kill with mail queued, a relay that defers or refuses one person, odd titles in mail, and 1,040 calls for 40 people, where the planner, the list and the chart each took 0.03 s or less.
- **On the page:** Back while a dialog is open, two chairs editing one call, drafts, lost and late replies, booking a day's only open hour, odd links, and a team of 28 at 1280 and 390 pixels.

The cases below start on 1 March 2027 with `trio()` from src/sample_series.tests, where Ana is the chair. Bugs 1 and 2 need a page, as in `stet eval src/main.stet`.

### Bugs
**1. Someone who was just removed is booked anyway, and so is a date that was just skipped.**
- **Input.** Ana opens /plan?date=2027-03-03, and the next reply takes two seconds: `tab.set_network(:late_reply(2s), only: "planning/plan")`. She presses "Remove: Ben", whose chip goes at once, and then "Book 06:00 UTC". Ten seconds later she types a title and presses "Book the call".
- **Right answer.** Ben isn't booked. Either the call is for Ana and Kenji, or she's stopped and told. SPEC.md has the chair choose the attendees, and they can't be changed afterward.
- **What it did.** It booked all three at 06:00, with Ben at 3 points, and mailed him. By then the planner behind the dialog had only Ana and Kenji, and suggested 00:00. The dialog says "3 attendees", names nobody and gives no warning.
- **A series does the same,** at /plan/series?first=2027-03-02&count=6 with `only: "preview"`. After "Remove: Ben" and "Book 6 calls", he's in all six. After "Skip Tue 9 Mar", 9 March is booked at 20:00, while the preview says "You skipped this date." That dialog does list the date. A large team needs no slow network for this, since README.md gives 0.5 to 3.5 seconds for a preview.

**2. A link can be saved that no member is shown.** This one is minor.
- **Input.** In "Edit details" on a booked call, Ana enters `https://guest:1234@meet.example/abc` or `https://meet.example\abc`, and saves.
- **Right answer.** The link is refused, or members get it. NOTES.md says "Every member has a call's link unless it's canceled, or is both over and recorded."
- **What it did.** It saved the link with no warning. The call's page then has no "Join the call" and doesn't show the address.

### For the owner to decide
Each was seen, and could hurt someone, though most are as NOTES.md says.
- **A changed link doesn't reach calendars.** Nobody is mailed. "Add to my calendar" then gives the new link with the same `SEQUENCE:0`, so a calendar that goes by that number keeps the old one.
- **Canceling a call that has begun is final, and the dialog doesn't say so.** It says only "Nobody gets its points." The call can't be brought back or recorded, so one mistake costs those who came their points for good.
- **Someone who is enabled again isn't told what they missed.** If a call is canceled or brought back while they're disabled, they get no mail then or later, so their calendar stays wrong.
- **A disabled attendee still counts.** Their forbidden hour stops a call from coming back, and they can't sign in to change it. "Who came?" starts with them ticked, with no sign that they've left.
- **"Back on" gives the offset from the booking.** Kenji moves to Europe/London while the call is canceled, and is mailed "15:00 (UTC+09:00)" for what is now his 06:00.
- **A chair isn't told if an attendee forbids a booked call's hour,** or if the relay refuses an attendee's mail.
- **Single calls that are booked ahead don't take turns.** Four in a row, from 2 March, were each suggested at 06:00, at 3, 3 and 0.
- **A name can look like another's without counting as the same.** If Ben takes "Kenji" with a zero-width space or a Cyrillic е, a chair sees no addresses.
- **"Back" throws away what's typed in "Edit details",** without asking. In the booking dialogs, "Back" keeps it.

Also seen, on a phone: a title with a long unbroken word makes the first screen scroll sideways, and a call's list of attendees cuts off a long name with no "…".

## 9 January 2027, at ea26f62

This looked where the review above didn't. The code hasn't changed since, and its bugs weren't tried again.

### What was tried
- **On the built server:** data from 161bf46 and 7961bad, each killed and then opened by this build, which kept the calls and sessions and sent 7961bad's queued mail. Also two admins demoting each other at once, odd email addresses, ADMIN_EMAIL set to a member's address, and half-set mail settings.
- **In Chromium, with real keys and a mouse:** typing a date, choosing a series' hours by keyboard, dragging over hours, the search for a zone, devices in zones that have been renamed, dark mode, and searching past calls.
- **In scenes:** moving between a series' calls on a slow network, canceling while offline, saving hours from two devices, another person signing in over a draft, an invitee who joins by themselves, midnight in the planner, a relay that's down for days, and long, shared and right-to-left names.
- **Not tried:** `stet release`, backups, and importing the files into a real calendar.

Nothing was wrong in a tally, a ranking or who can see what. The cases use `trio()`, as above.

### Bugs
**1. After a search for a city, "Use this device's zone" and "Use a fixed offset" don't work.**
- **Input.** Ben opens /hours and types "Delhi" in "Time zone", which finds no zone. He presses "Use this device's zone, …", and then "Save my hours". It's the same on the built server, with a device in India, and after a search that finds a zone which isn't picked, such as "Tokyo".
- **Right answer.** The field shows the device's zone, and that's saved, as it is if he hasn't typed. NOTES.md says "My hours offers my device's zone", and only refuses a zone that isn't known.
- **What it did.** The button went away, and the field still said "Delhi". Each Save was refused with "That time zone isn't known.", and nothing was saved. If he then deletes the word and saves, he's told "Your hours have been saved.", but he has no zone, and is back on his old fixed offset, UTC+01:00. The form does show that offset by then.
- **"Use a fixed offset"** also leaves "Delhi" there, and Save is refused in the same words until he deletes it.

**2. The search in "Held and canceled" doesn't find a call by the day or time that it shows.** This one is minor.
- **Input.** Ana books `preview(count: 11)`, and cancels the first call and all later ones. Ben's first screen lists one at "Tue 9 Mar 2027, 21:00". He searches for "Tue 9 Mar", or for "21:00".
- **Right answer.** That call is found, since those words are in its row.
- **What it did.** It said "No results". "9 Mar" does find it, so nothing suggests that dates aren't searched.

### For the owner to decide
Each was seen.
- **An admin who is disabled can still get back in, by an invitation that they sent earlier.** Bea invites another address as an admin, and is disabled. The link still works, and that account is an admin. People lists it, but doesn't say who invited it.
- **Searching for "GMT+5" offers only Etc/GMT+5, which is UTC−05:00.** Someone in Pakistan who picks it is planned for ten hours out. My hours shows no offset or local time for a zone. The first screen does then say that the device differs.
- **On a phone, a recorded call doesn't show who came.** At 390 and 430 pixels, "Attendance" is out of sight, with no sign that the table scrolls. Ben, who missed the call, is listed with 3 points just as Ana is.
- **The single call's planner can move without saying so.** If Ana picks 15:00 and Ben then forbids it, the card goes back to the suggested 06:00, where a series would tell her. If she leaves the date as it is, "Tue 2 Mar, 15:00" becomes "Wed 3 Mar, 15:00" at midnight UTC. The booking dialog does give the new time.
- **Mail is dropped if the relay is down for over three days.** After 80 hours, Ben was never told that a call two weeks off was canceled. After 60 he was.
- **Inviting someone again can demote them.** An invitation that has expired still shows as "Invited", and the only way to renew it is the form, whose role starts at member. An invited chair became a member.
- **A quick drag over My hours skips some.** Dragging from 01:00 to 10:00 in three mouse moves rated just 01:00, 04:00, 07:00 and 10:00.
