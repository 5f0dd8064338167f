# Fair Hours

A call planner for a worldwide team, which shares out the early mornings and late nights.

Each member chooses their time zone or a fixed offset from UTC, gives each local hour 0 to 5 points, and marks some as forbidden. A chair chooses a date and attendees, and the app ranks the hours and says why. The suggested one leaves the highest tally among them as low as it can be. Attendees are emailed their own time and a calendar file, and are told if the link changes. After the call, the chair records who came, and only they get its points. Charts show everyone's tally, and the calls that it came from.

A chair can also plan a series of up to 26 calls that takes turns. Each date is ranked by expected totals, which add the points of booked calls and of the series' earlier dates to the tallies. The chair may skip dates or choose other hours, and then books them all at once, with one mail for each attendee.

A call that was canceled by mistake can be brought back until it starts, with the same time, attendees and points. Its hour has to be still open to every attendee, and their mail restores the event in their calendars.

NOTES.md has the rules in full, and the open questions.

## Starting it

    ADMIN_EMAIL=you@example.com ADMIN_PASSWORD=a-long-password stet run --watch

Open http://127.0.0.1:8081 and sign in as that admin, who can do all that a chair can. Invite the team on the People screen, or have them join and then let them in there. Until mail is set up, it's printed in the terminal. The server also starts with no settings, but then there's no admin to let anyone in. Admins give roles, and can demote or disable each other.

Disabling or demoting someone withdraws the open invitations that they could no longer send. That can't cover an invitation from a release that didn't save its sender. Such a one stays until it's accepted, withdrawn or sent again, so after upgrading, look over those who are "Invited" on the People screen.

`stet prove` proves the claims, and `stet test` runs the tests, which need Node 22.15 or later and Chromium.

## What's proved
Here, an hour is *open* if it hasn't begun, no attendee has forbidden any minute of it, and none has another call then. Someone *can be booked* if they're on the team and have saved their hours.

These hold for every change that the server can make, by any route (src/state.stet):
- Nobody can set or remove someone else's hours.
- A call has two or more attendees, who are all different and were on the team when it was first booked. Only they can be recorded at it.
- A call is never booked in an attendee's forbidden hours, and its points are what their saved ratings said at that moment. With a time zone, each minute goes by the offset that the zone has at that minute.
- Nor is a call brought back in an hour that an attendee has forbidden by then.
- Nobody is booked into two calls at once, even by bringing one back.
- A booked call's time, attendees and points never change, even if it's canceled and brought back, and it's never deleted.
- A call's series and its place in it never change. A call in a series is only saved together with all the others that it lists.
- Only a chair or an admin can book, change, bring back or record a call, or let in, disable or enable someone.
- A call is booked or brought back before its start, and recorded only after.
- A call's sequence number, by which a calendar knows its newest version, rises each time it's canceled or brought back, or its title, link or agenda changes. At any other time it stays the same. Writing that number in the file is only tested.

These hold for the requests that the server takes today, whatever is saved. src/facts.stet says what their claims mean.
- **The planner** for a single call plans for just those who were asked for and can be booked. If they're two or more, it offers every open hour and no other, with the suggested one first. No open hour would leave the highest tally lower than the suggested one does.
- **A booking** saves just the call that the page sent. Its hour is open, and each attendee's points, tally and offset at its start are their own. The suggested hour and highest tally that it keeps, as the reason for its hour, were true at that moment.
- **A series' preview** is for just those who were asked for and can be booked. Its calls are in order, on dates that were asked for and not skipped, each at the chair's hour or else the suggested one. No date that could have such a call is left out. Each call's hour is open. No open hour would leave the highest expected total lower than the suggested one does, where that counts the tally, every call that's still booked, and the earlier dates.
- **Booking a series** saves two or more calls, which are just those that the page sent and all have the same details, or else it saves none. Their hours are open, and their points, expected totals and suggestions are true at that moment.
- **Canceling the rest of a series** only works from a booked call that hasn't begun. It cancels that and the later ones that are still booked, and changes no other call.
- **Bringing back a canceled call** works if its hour is still open, and not otherwise. It changes only that call's status, and the count of how often it was brought back. A request for a call that's already booked, or one that's refused, changes no call and queues no mail.
- **A tally** is the sum over every saved call, however old. A call adds someone's booked points once, and only if they're recorded as there. The planner ranks by that tally, and the chart is sent the same one, with the right points beside each call, which add up to it. The chart leaves out no member who can be booked or has any points.
- **Recording who came** saves just those who were named. It works once the call has begun, unless the call is canceled, someone named wasn't booked, or another record has been saved meanwhile. Recording or canceling a call changes only its status.
- **Saving your hours or a call's details** saves what was sent. Saving the same details leaves the call as it was. Mail is queued once if the link has changed and the call is neither canceled nor over, and not otherwise. Who gets it is only tested.
- **Withdrawing an invitation** takes that person off the team. Letting someone in, disabling them or enabling them changes nothing else about their standing.
- **Disabling someone** also takes off the team everyone whose open invitation is saved as theirs, and **lowering a role** does so for the invitations that the new role couldn't send. Neither changes anyone else's standing. Saving who sent an invitation, and that its link then stops working, are only tested.
- **The list of people** leaves out only someone who is removed while it's being made. Fetching the accounts for it is only tested.
- **The request for the email addresses of people who share a name** sends none to anyone below a chair.
- **Privacy** (src/privacy.stet), for the queries that members may use:
  - Changing your ratings or your time zone changes nothing that they tell anyone else, apart from your present offset.
  - A member who opens a call is sent only its details, time, status, series, suggested hour, who booked it, how often it was edited or brought back, and each attendee's points, total and offset as they were booked.
  - Someone who isn't on the team learns nothing but their own name, standing and hours, and the list of zones.

### Where the proofs stop
- They cover only the server. Nothing that the page draws is proved, and nor is it proved that the page sends the attendees and dates that the chair last chose.
- They're about requests that get an answer, so they don't rule out a panic. They assume that Stet's store, accounts and time zones work as documented.
- The privacy proofs cover the queries that src/privacy.stet lists, and no mutation, mail or timing. A call's points and suggested hour do come from the ratings, and members see both. That the lists of calls and the chart give away no more of a call than its page does is only tested.
- Calls that an earlier release saved are only checked, as a new one starts, for having two or more different attendees and recording nobody else. Their sequence numbers don't count an edit from before edits were counted.

## What's checked on every change, and isn't proved
- A member who has saved their hours is never removed, or sent back to wait.

## What's only tested
- That a good request isn't refused, as when you save your hours, or preview, book, edit or cancel calls. That's proved only for the single call's planner, the chart, recording who came and bringing a call back.
- How hours that tie on the highest tally or expected total are ranked, the other hours that a series' preview offers, and the points that the planner and the chart show as booked. src/model.tests compares those with a plain model, on generated histories.
- Why a preview says that a date was left out, and that a series is refused while an hour that the chair chose isn't open.
- That a zone's offsets are the real ones, which is tried for a few zones and dates, and that every offset a zone will have fits in a saved call.
- That each saved-data rule refuses a bad change, in src/state.tests. A rule that allowed too much would still be proved.
- The rest of who can see and do what: roles, invitations, signing in, email addresses, what a chair sees, and what a mutation's reply gives away. Ratings are private rows, which the compiler lets only four listed functions open, and tests compare what outsiders are sent with and without a secret.
- Which links still let someone in, as their senders are disabled, demoted and restored. src/invitations.tests compares that with a plain model, on generated histories.
- Which names count as the same, and that a chair sees an address beside each.
- Everything on the page, including its explanations, its charts and the planner's map of the day, as well as who is mailed, what they're told and the calendar file.
- That what's booked has the attendees, dates and hours that the chair last chose. src/latest_choices.tests tries generated choices on a slow network.
- Stale screens, unsaved drafts, races, lost replies, crashes and restarts.

The search for a request that breaks a rule can't set a password, since that takes a mailed code, and its replays seldom book a series or record a call. It says so as it runs. Scenes test those routes.

test/largest_series.mjs takes the built server through the longest series. Previewing or booking 26 dates took about 12 ms for each attendee who has a time zone: half a second for 40 people, and 3.5 seconds for 300. An open preview is worked out again every few seconds, and other changes wait while a series is booked. Bringing back one of its calls took 16 ms for 300 people, and changing its link 6 ms. Demoting an admin who had 300 open invitations took 60 ms.

## Time zones
The zones come from IANA's tz database, by way of Stet's `tzdata` library, which is built into the server. It's release 2026f today, and `stet doc tzdata` gives the version. The machine's own zone files aren't read, so updating the system changes nothing. The browser's are only used to offer the device's zone, and to notice that the device is somewhere else.

Governments change these rules, sometimes at a week's notice. To bring them up to date, move to a release of Stet with a newer `tzdata`, or add a newer copy as a package, as `stet doc tzdata` describes. Then run the tests, and release and deploy as below. Only a zone's name is saved, so the new rules apply from then on. Calls that are already booked keep their time, points and offsets.

## The code
- share/ has what both sides use: hours, calls and the sums on them. The code calls a call a `Meeting`.
- src/ is the server. Start with fairness.stet, which ranks the hours, then state.stet and access.stet. turns.stet plans a series' dates with that ranking. facts.stet and privacy.stet are only for proofs. The scenes in its .tests files drive the real page.
- site/ is the page, which starts in site/src/app.stet.

The page uses Stet's data table, dialogs, drafts, menus, toasts, multi-select, searchable select, avatars and icons. The planner's map of the day isn't a data table, since it's a picture whose columns are what you choose, and it has no rows to sort or filter. The hours are rated with a brush and not the range slider, which gives only one range. Stet has no part for charts here, so those are drawn by hand. Their lines are named beside them and not in tooltips, which a phone can't hover over. A series' hours are chosen with the browser's own select, since the options are plain text.

## Putting it online
Stet's pages are experimental.

For a hosting service, run `stet release --verify --target x86_64-linux-gnu` and then `stet deploy docker`, which adds a Dockerfile and out/backup. Ship everything in out/, and give it these settings. `stet doc DEPLOY BACKUPS` has the rest.
- HOST=0.0.0.0 serves other machines, and PORT is 8080 by default. HOSTS lists the names that people call it by, separated by commas, such as notes.example.com or a router's nas.lan or nas.fritz.box. The server refuses any other, apart from an address or a local name such as localhost.
- STET_BEHIND_PROXY=https says that a proxy in front of it handles TLS. With no proxy, as on a local network, set it to `none`. Passwords and cookies then travel unencrypted.
- DATA is the folder that it saves in, which has to be on a disk that lasts. After the first start, set DATA_THERE=1, so that it won't start empty if that disk is missing. Back it up with `out/backup --from FOLDER --to NEW_FOLDER`, and never with cp.
- ADMIN_EMAIL and ADMIN_PASSWORD add an admin. Use an address that's yours, since its mail can reset the password. If no admin can sign in, a new address adds another.
- SMTP is the mail relay's HOST:PORT, and SMTP_LOGIN is user:password@HOST if it needs a login. MAIL_FROM is the sender's address, and SITE_URL is where a mail's links lead.
