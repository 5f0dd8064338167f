# Reviews

## 9 January 2027, at 31741fb

### What was tried
- **On the built server:** the planner's points and ranking for 597 zones on eight dates, most with a clock change, against Python's `zoneinfo`. They agree but for 14 names in Canada, Cuba, Moldova, Morocco and Western Sahara. Python's rules were the older 2025b, so those are unchecked.
- **Also there:** a stranger and a member on chairs' routes, two chairs racing to cancel and bring back a call, a kill with mail queued, a relay that defers or refuses one person, odd titles in mail, and 1,040 calls for 40 people, where the planner, the list and the chart each took 0.03 s or less.
- **On the page:** Back while a dialog is open, two chairs editing one call, drafts, lost and late replies, booking a day's only open hour, odd links, and a team of 28 at 1280 and 390 pixels.

The cases below start on 1 March 2027 with `trio()` from src/sample_series.tests, where Ana is the chair. Bugs 1 and 2 need a page, as in `stet eval src/main.stet`.

### Bugs
**1. Someone who was just removed is booked anyway, and so is a date that was just skipped.**
- **Input.** Ana opens /plan?date=2027-03-03, and the next reply takes two seconds: `tab.set_network(:late_reply(2s), only: "planning/plan")`. She presses "Remove: Ben", whose chip goes at once, and then "Book 06:00 UTC". Ten seconds later she types a title and presses "Book the call".
- **Right answer.** Ben isn't booked. Either the call is for Ana and Kenji, or she's stopped and told. SPEC.md has the chair choose the attendees, and they can't be changed afterward.
- **What it did.** It booked all three at 06:00, with Ben at 3 points, and mailed him. By then the planner behind the dialog had only Ana and Kenji, and suggested 00:00. The dialog says "3 attendees", names nobody and gives no warning.
- **A series does the same,** at /plan/series?first=2027-03-02&count=6 with `only: "preview"`. After "Remove: Ben" and "Book 6 calls", he's in all six. After "Skip Tue 9 Mar", 9 March is booked at 20:00, while the preview says "You skipped this date." That dialog does list the date. A large team needs no slow network for this, since README.md gives 0.5 to 3.5 seconds for a preview.

**2. A link can be saved that no member is shown.** This one is minor.
- **Input.** In "Edit details" on a booked call, Ana enters `https://guest:1234@meet.example/abc` or `https://meet.example\abc`, and saves.
- **Right answer.** The link is refused, or members get it. NOTES.md says "Every member has a call's link unless it's canceled, or is both over and recorded."
- **What it did.** It saved the link with no warning. The call's page then has no "Join the call" and doesn't show the address.

### For the owner to decide
Each was seen, and could hurt someone, though most are as NOTES.md says.
- **A changed link doesn't reach calendars.** Nobody is mailed. "Add to my calendar" then gives the new link with the same `SEQUENCE:0`, so a calendar that goes by that number keeps the old one.
- **Canceling a call that has begun is final, and the dialog doesn't say so.** It says only "Nobody gets its points." The call can't be brought back or recorded, so one mistake costs those who came their points for good.
- **Someone who is enabled again isn't told what they missed.** If a call is canceled or brought back while they're disabled, they get no mail then or later, so their calendar stays wrong.
- **A disabled attendee still counts.** Their forbidden hour stops a call from coming back, and they can't sign in to change it. "Who came?" starts with them ticked, with no sign that they've left.
- **"Back on" gives the offset from the booking.** Kenji moves to Europe/London while the call is canceled, and is mailed "15:00 (UTC+09:00)" for what is now his 06:00.
- **A chair isn't told if an attendee forbids a booked call's hour,** or if the relay refuses an attendee's mail.
- **Single calls that are booked ahead don't take turns.** Four in a row, from 2 March, were each suggested at 06:00, at 3, 3 and 0.
- **A name can look like another's without counting as the same.** If Ben takes "Kenji" with a zero-width space or a Cyrillic е, a chair sees no addresses.
- **"Back" throws away what's typed in "Edit details",** without asking. In the booking dialogs, "Back" keeps it.

Also seen, on a phone: a title with a long unbroken word makes the first screen scroll sideways, and a call's list of attendees cuts off a long name with no "…".
