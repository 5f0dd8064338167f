# Fair Hours

Fair Hours plans calls for a worldwide team, so that the same few people don't always get the early mornings and late nights. It's a web app with a server of its own.

Each member chooses a time zone or a fixed offset from UTC. They give each of their local hours 0 to 5 points for how inconvenient it is, or mark it as forbidden. Their *tally* is the sum of their points for the calls that they've come to. A chair chooses a date and attendees, and the app suggests the hour that leaves the highest tally among them as low as it can be, and says why. The chair may book that or any other *open* hour, which is one that hasn't begun, that no attendee has forbidden, and in which none has another call. Attendees are emailed their own time and a calendar file. After the call, the chair records who came, and charts show everyone's tally.

A chair can also book a series of up to 26 calls that takes turns. Its dates are planned in order, and each is ranked by *expected totals*, which add the points of booked calls and of the series' earlier dates to the tallies. The chair may skip a date or choose another of its open hours. A call that was canceled by mistake can be brought back until it starts, if its hour is still open.

SPEC.md has the owner's brief, and NOTES.md has the rest of the rules.

## A first call

This example takes three people from an empty server to a booked call. They have fixed offsets and the usual ratings, so it gives the same hours and points on any date.

1. Start the server from this folder. It saves everything in data/, so begin without that folder.

       ADMIN_EMAIL=you@example.com ADMIN_PASSWORD=a-long-password stet run

2. Open http://127.0.0.1:8080, and sign in with that address and password. You're called Admin, and an admin can do all that a chair can.
3. On "My hours", press "Use a fixed offset", choose UTC−08:00, and press "Save my hours".
4. On "People", use "Invite someone" to invite Ben at ben@example.com, and Chitra at chitra@example.com. Until mail is set up it's printed in the terminal, where you'll find a link for each of them.
5. Open Ben's link, set a password, press "Sign in with it", and sign in as Ben. Save his hours as you did yours, but at UTC+01:00, and sign out. Do the same with Chitra's link, at UTC+05:30.
6. Sign in as yourself again, and open "Plan". It starts with tomorrow's date in UTC and all three of you, and suggests **16:00 UTC**. Its reason is "It leaves the highest tally at 3 (Chitra), and no open hour leaves it lower."

   | Attendee | Local time | Points |
   |-|-|-|
   | Admin | 08:00 | 1 |
   | Ben | 17:00 | 0 |
   | Chitra | 21:30 | 3 |

7. Press "Book 16:00 UTC", type a title, and press "Book the call". The call's page opens, and the terminal prints a mail for each attendee.

Booking moves no tally, so "Tally" still shows 0 for everyone. Once the call has started, its page offers "Record who came". If you save that with all three ticked, the tallies become 1 for Admin, 0 for Ben and 3 for Chitra. Anyone whom you untick gets nothing. With those tallies, the planner spares Chitra next time: it suggests 05:00 UTC, which costs Admin 2 points, Ben 4 and Chitra none.

People can also join by themselves, and then wait for a chair to let them in on "People". An admin makes someone a chair there.

## What's proved, and what's only tested

`stet prove` proves the claims, and `stet test` runs the tests, which need Node 22.15 or later and Chromium. The proofs cover only the server, so everything that the page shows or sends is only tested.

Some rules are proved *for every change* that the server can make, even by a route that's added later. Those are in src/state.stet. The rest are proved for the requests that it takes today, whatever is saved. Below, someone *can be booked* if they're on the team and have saved their hours.

### Nobody is booked when they can't come
- It's proved for every change that no call is booked or brought back in the past, in a minute that an attendee has forbidden, or while one of them has another call. With a time zone, each minute goes by the offset that the zone has then.
- It's proved for every change that a call has two or more attendees, all different, who were on the team when it was first booked.
- It's only tested that a zone's offsets are the real ones, for a few zones and dates, and that every offset a zone will have fits in a saved call.

### The suggested hour is the fairest
- It's proved that both planners plan for just those who were asked for and can be booked.
- For a single call with two or more of them, it's proved that the planner offers every open hour and no other, with the suggested one first. No open hour would leave the highest tally lower than that one does.
- For a series, it's proved that no open hour would leave the highest expected total lower than each call's suggested one does. Its calls are in order, on dates that were asked for and not skipped, each at the chair's hour or else the suggested one. No date that could have such a call is left out.
- It's only tested how ties are ranked, which other hours a series offers, why it says that a date was left out, and how a choice is explained.

### What's booked is what the chair saw, and it stays that way
- It's proved that booking saves just the call that the page sent. For a series it saves all of the calls that were sent, which are two or more and have the same details, or else none. Each call's points, offsets, tallies or expected totals, and suggestion are true at that moment.
- It's proved for every change that a new call's points are what its attendees' saved ratings say. Its time, attendees, points, series and place in that never change, and it's never deleted. A call in a series is only saved together with all the others that it lists.
- It's proved that canceling a call changes only its status, and that editing one saves the details that were sent. Canceling the rest of a series works only from a booked call that hasn't begun, and cancels just that and the later ones that are still booked.
- It's proved that a canceled call can be brought back if its hour is still open, and not otherwise, and that it's then the same call.
- It's only tested that the page sends the attendees, dates and hours that the chair last chose, and that a series is refused while an hour that they chose isn't open.

### A tally counts just the calls that you came to
- It's proved that a tally is the sum over every saved call, however old. A call adds someone's booked points once, and only if they're recorded as there.
- It's proved that the planner ranks by that tally, and that the chart is sent the same one, with the right points beside each call. The chart's data leaves out no member who can be booked or has any points.
- It's proved for every change that a call is only recorded once it has begun, and only with people who were booked into it.
- It's proved that recording saves just those who were named, and changes nothing else about the call. Apart from those two rules, it's only refused if the call is canceled, or another record has been saved since the chair looked.
- The points that the planner and the chart show as booked are only tested.

### Your hours are yours
- It's proved for every change that nobody can set or remove someone else's hours. It's proved that saving your own saves what you sent.
- For the queries that members may use, it's proved that changing your ratings or your time zone changes nothing that they tell anyone else, apart from your present offset. A call's points and suggested hour do come from the ratings, and members see both.
- It's proved that a member who opens a call is sent only its details, time, status, series, suggested hour and booker, how often it was edited or brought back, and each attendee's points, total and offset as they were booked.
- Those proofs, in src/privacy.stet, cover no mutation, mail or timing. It's only tested what a mutation's reply gives away, what a chair sees, and that the lists of calls and the chart give away no more of a call than its page does.

### Only the right people get in and make changes
- It's proved for every change that only a chair or an admin can book, change, bring back or record a call, or let in, disable or enable someone.
- It's proved that letting someone in, disabling them or enabling them changes nothing else about their standing.
- It's proved that the queries in src/privacy.stet tell someone who isn't on the team nothing but their own name, standing and hours, and the list of zones. The request for the addresses of people who share a name sends none to anyone below a chair.
- It's proved that withdrawing an invitation takes that person off the team. Disabling someone does so for everyone whose open invitation is saved as theirs, and lowering a role does so for those whom the new role couldn't invite. Neither changes anyone else's standing.
- It's proved that the list on "People" has every account that it fetched, unless that's removed meanwhile.
- A member who has saved their hours is never removed or sent back to wait. That's checked on every change, and isn't proved.
- The rest is only tested: roles, signing in, who else sees an email address, which names count as the same, saving who sent an invitation, and that a withdrawn one's link stops working.

### Calendars are kept up to date
- It's proved for every change that a call's sequence number, by which a calendar knows its newest version, rises each time it's canceled or brought back, or its title, link or agenda changes. Otherwise it stays the same.
- It's proved that an edit queues mail once if the link has changed and the call is neither canceled nor over, and not otherwise. A request to bring a call back queues none if it's refused, or the call is already booked.
- Who is mailed, what they're told and what the calendar file says are only tested.

### Where the proofs stop
- They're about requests that get an answer, so they don't rule out a panic. They assume that Stet's store, accounts and time zones work as documented.
- That a good request isn't refused is proved only for the single call's planner, the chart, recording who came and bringing a call back. For the others it's tested.
- Stale screens, unsaved drafts, races, lost replies, crashes and restarts are only tested.
- A rule that allowed too much would still be proved, so src/state.tests checks that each one refuses a bad change.
- Calls that an earlier release saved are only checked, as a new one starts, for having two or more different attendees and recording nobody else.

The tests also compare the server with plain models of the team and of its invitations, on generated histories. Their search for a request that breaks a rule can't set a password, and seldom books a series or records a call, so scenes test those routes.

## Known limits

In planning and recording:
- Canceling a call that has begun is final, and the dialog doesn't say so. It can't then be brought back or recorded, so those who came lose their points.
- A single call is ranked by tallies alone, so several that are booked ahead can all fall on the same people. A series takes turns.
- If a chair leaves the planner's date as it is, it moves on a day at midnight UTC. The booking dialog gives the date that will be booked.
- A chair isn't told if an attendee later forbids a booked call's hour.
- A disabled attendee's forbidden hour stops a call from coming back, and they can't sign in to change it. "Who came?" also starts with them ticked.
- A link that has a user name or a backslash is saved, but the call's page doesn't show it or offer "Join the call".
- "Back" in "Edit details" throws away what was typed, without asking.
- The search in "Held and canceled" finds "9 Mar", but not a weekday or a time, such as "Tue 9 Mar" or "21:00".

In "My hours":
- Searching for "GMT+5" finds only Etc/GMT+5, which is UTC−05:00. Search for a city, or use a fixed offset.
- A quick drag can skip some hours, so look over them before you save.

In mail:
- A mail that can't be sent for three days is dropped. No chair is told of that, or of an address that the relay refuses.
- Someone who is enabled again isn't sent the mail that they missed, so their calendar may be wrong.
- A mail gives the time at the attendee's offset as it was booked, even if they've moved since. Its calendar file is in UTC, and is right.

On "People":
- Inviting someone again gives them the role in the form, which starts at member. So renewing a chair's invitation can lower their role.
- Names that only look alike, as with a zero-width space or a Cyrillic letter, don't count as the same, so a chair sees no address beside them.

Large series are slow. In test/largest_series.mjs, previewing or booking 26 dates takes about 12 ms for each attendee who has a time zone, which is half a second for 40 people and 3.5 seconds for 300. An open preview is worked out again every few seconds, and other changes wait while a series is booked.

## The code
- share/ has what both sides use: hours, calls and the sums on them. The code calls a call a `Meeting`.
- src/ is the server. Start with fairness.stet, which ranks the hours, and then read state.stet and access.stet. planning.stet has the routes for a single call, and series.stet has those for a series, whose dates turns.stet plans. Both get their attendees from availability.stet, and their bookings from offers.stet. facts.stet and privacy.stet are only for proofs.
- The scenes in src/'s .tests files drive the real page, and get their people and teams from src/helpers/.
- site/ is the page, which starts in site/src/app.stet. With `stet run --watch`, it's at http://127.0.0.1:8081 and follows your edits.

The page uses Stet's data table, dialogs, drafts, menus, toasts, multi-select, searchable select, avatars and icons. The planner's map of the day isn't a data table, since it's a picture whose columns are what you choose, and it has no rows to sort or filter. The hours are rated with a brush and not the range slider, which gives only one range. Stet has no part for charts here, so those are drawn by hand. Their lines are named beside them and not in tooltips, which a phone can't hover over. A series' hours are chosen with the browser's own select, since the options are plain text.

## Time zones
The zones come from IANA's tz database, by way of Stet's `tzdata` library, which is built into the server. It's release 2026f today, and `stet doc tzdata` gives the version. The machine's own zone files aren't read, so updating the system changes nothing. The browser's are only used to offer the device's zone, and to notice that the device is somewhere else.

Governments change these rules, sometimes at a week's notice. To bring them up to date, move to a release of Stet with a newer `tzdata`, or add a newer copy as a package, as `stet doc tzdata` describes. Then run the tests, and release and deploy as below. Only a zone's name is saved, so the new rules apply from then on. Calls that are already booked keep their time, points and offsets.

## Putting it online
Stet's pages are experimental.

For a hosting service, run `stet release --verify --target x86_64-linux-gnu` and then `stet deploy docker`, which adds a Dockerfile and out/backup. Ship everything in out/, and give it these settings. `stet doc DEPLOY BACKUPS` has the rest.
- HOST=0.0.0.0 serves other machines, and PORT is 8080 by default. HOSTS lists the names that people call it by, separated by commas, such as notes.example.com or a router's nas.lan or nas.fritz.box. The server refuses any other, apart from an address or a local name such as localhost.
- STET_BEHIND_PROXY=https says that a proxy in front of it handles TLS. With no proxy, as on a local network, set it to `none`. Passwords and cookies then travel unencrypted.
- DATA is the folder that it saves in, which has to be on a disk that lasts. After the first start, set DATA_THERE=1, so that it won't start empty if that disk is missing. Back it up with `out/backup --from FOLDER --to NEW_FOLDER`, and never with cp.
- ADMIN_EMAIL and ADMIN_PASSWORD add an admin. A new server needs one to let anyone in. Use an address that's yours, since its mail can reset the password. If no admin can sign in, a new address adds another.
- SMTP is the mail relay's HOST:PORT, and SMTP_LOGIN is user:password@HOST if it needs a login. MAIL_FROM is the sender's address, and SITE_URL is where a mail's links lead.

If you're upgrading from an early release, look over those who are "Invited" on "People". An invitation from before senders were saved stays until it's accepted, withdrawn or sent again, even if its sender is disabled. A call's sequence number also leaves out any edit from before edits were counted.
