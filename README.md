# Fair Hours

A call planner for a worldwide team, which shares out the early mornings and late nights.

Each member sets their offset from UTC, gives each local hour 0 to 5 points, and marks some as forbidden. A chair chooses a date and attendees, and the app ranks the hours and says why. The suggested one leaves the highest tally among them as low as it can be. Attendees are emailed their own time and a calendar file. After the call, the chair records who came, and only they get its points. Charts show everyone's tally, and the calls that it came from.

NOTES.md has the rules in full, and the open questions.

## Starting it

    ADMIN_EMAIL=you@example.com ADMIN_PASSWORD=a-long-password stet run --watch

Open http://127.0.0.1:8081 and sign in as that admin, who can do all that a chair can. Invite the team on the People screen, or have them join and then let them in there. Until mail is set up, it's printed in the terminal. The server also starts with no settings, but then there's no admin to let anyone in. Admins give roles, and can demote or disable each other.

`stet prove` proves the claims, and `stet test` runs the tests, which need Node 22.15 or later and Chromium.

## What's proved
These hold for every change that the server can make (src/state.stet):
- Nobody can set or remove someone else's hours.
- A call is never booked in an attendee's forbidden hours, and its points are what their saved ratings said at that moment.
- A booked call's time, attendees and points never change, and it's never deleted.
- Only a chair or an admin can book, change or record a call, or let someone in.
- A call is booked before its start, and recorded only after. Working out that moment from its date and hour is only tested.

These hold for any attendees, ratings and tallies (src/fairness.stet, share/hours.stet and share/meeting.stet):
- No minute of the suggested hour is forbidden to an attendee, and no open hour would leave the highest tally lower. If any hour is open, one is suggested, and it comes first in the planner's list.
- A call adds to a tally only if it was held and that person was booked and recorded as there. It then adds their booked points, once.

Gathering the planner's input is only tested, which is to say the attendees, their tallies, their other calls and which hours have begun. So is saving the ratings or the attendance that someone actually sent. The proofs assume that Stet's store works as documented.

## What's only tested
- That nobody is booked into two calls at once. The server also checks that on every change.
- How hours that tie on the highest tally are ranked, against a plain model.
- Who can see what. Ratings are private rows, which the compiler lets only four listed functions open, and tests compare what outsiders are sent with and without a secret.
- Everything on the page, including its explanations and charts, as well as the mail and the calendar file.
- Stale screens, races between chairs, lost replies, crashes and restarts.

## The code
- share/ has what both sides use: hours, calls and the sums on them. The code calls a call a `Meeting`.
- src/ is the server. Start with fairness.stet, which ranks the hours, then state.stet and access.stet. The scenes in its .tests files drive the real page.
- site/ is the page, which starts in site/src/app.stet.

The page uses Stet's data table, dialogs, menus, toasts, multi-select, avatars and icons. The planner's map of the day isn't a data table, since it's a picture whose columns are what you choose, and it has no rows to sort or filter. The hours are rated with a brush and not the range slider, which gives only one range. Stet has no part for charts here, so those are drawn by hand.

## Putting it online
Stet's pages are experimental.

For a hosting service, run `stet release --verify --target x86_64-linux-gnu` and then `stet deploy docker`, which adds a Dockerfile and out/backup. Ship everything in out/, and give it these settings. `stet doc DEPLOY BACKUPS` has the rest.
- HOST=0.0.0.0 serves other machines, and PORT is 8080 by default. HOSTS lists the names that people call it by, separated by commas, such as notes.example.com or a router's nas.lan or nas.fritz.box. The server refuses any other, apart from an address or a local name such as localhost.
- STET_BEHIND_PROXY=https says that a proxy in front of it handles TLS. With no proxy, as on a local network, set it to `none`. Passwords and cookies then travel unencrypted.
- DATA is the folder that it saves in, which has to be on a disk that lasts. After the first start, set DATA_THERE=1, so that it won't start empty if that disk is missing. Back it up with `out/backup --from FOLDER --to NEW_FOLDER`, and never with cp.
- ADMIN_EMAIL and ADMIN_PASSWORD add an admin. Use an address that's yours, since its mail can reset the password. If no admin can sign in, a new address adds another.
- SMTP is the mail relay's HOST:PORT, and SMTP_LOGIN is user:password@HOST if it needs a login. MAIL_FROM is the sender's address, and SITE_URL is where a mail's links lead.
