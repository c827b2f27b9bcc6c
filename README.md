# Quorum

A date planner for a union's bargaining committee. Members enter their shifts and absences, and the chair enters the dates that the employer proposes. Quorum seats one person from each department, ranks the dates by the paid hours that they'd use, and shows who needs time off for each session that the chair confirms. It also maps out cheaper times to propose, writes the time-off request, and keeps a ledger of the allowance.

    ADMIN_EMAIL=you@example.com ADMIN_PASSWORD=… stet run --watch

Open http://127.0.0.1:8081 and sign in with those, as the chair. The first screen leads you through setting the allowance, inviting people and adding departments. `stet run` prints each invitation's link in place of mailing it. It and the tests need Node 22.15 or later.

NOTES.md has the rules, and the questions that the brief leaves open.

## What's proved
`stet prove` shows that no mutation can break these. They're also checked on every change, in src/rules.stet.
- Only a chair changes the departments, the settings, the dates or the sessions. Only you change your schedule.
- When a session is confirmed, it has exactly one seat for each department, held by its delegate or its alternate.
- Nobody who was found to be away is seated, and the charge comes from the time off that was found. Adding that up over the seats is only tested.
- Every change to a schedule or a department makes a new revision, and a confirmation has to carry the latest. That the page sends the revision which the chair reviewed, and that the server saves that one, are only tested.
- Confirmed sessions don't overlap. The hours charged are their sum, and never exceed the allowance.
- A session isn't confirmed once it's found to have started, and a confirmed one isn't changed then. Reading the workplace's clock is only tested.

These are proved of the functions that do the sums:
- Given someone's shifts, their time off is as long as the minutes of the session that are in any of them, and lies within it. Finding the shifts and absences that fall on a date is only tested.
- A department gets a seat whenever its delegate or its alternate isn't away. If both can come, the delegate is suggested, unless the committee prefers fewer hours and the alternate costs less.
- Sorting the dates loses none, and never puts a dearer one first. Adding up each date's cost is only tested.

The compiler checks that only two functions, in src/access.stet, can look inside a saved schedule. The store checks on every change that nobody holds two posts.

## What's only tested
Everything else, by `stet test --scripts`. That includes all that the page shows, that a sound confirmation is accepted, that nobody else can read your notes, and what happens with races, lost replies and crashes. A script runs the built server with 15 departments and 100 dates.

## Reading the code
- share/ has the plain functions for times, schedules and seating, which both sides use.
- src/ is the server. Start with state.stet, rules.stet and confirming.stet. Its .tests files play scenes through the real page.
- site/ is the page, which starts in site/src/app.stet.

Both tables use extra/data_table. The calendar, the review's bars and the map of times don't, since they're drawings with a fixed order and nothing to sort or filter. Delegates are chosen with a plain select and not a combobox, since a committee is small.

## Putting it online
Stet's pages are experimental. After changing a saved type, run `stet accept`.

For a hosting service, run `stet release --verify --target x86_64-linux-gnu` and then `stet deploy docker`, which adds a Dockerfile and out/backup. Ship everything in out/, and give it these settings. `stet doc DEPLOY BACKUPS` has the rest.
- HOST=0.0.0.0 serves other machines, and PORT is 8080 by default. HOSTS lists the names that people call it by, separated by commas, such as notes.example.com or a router's nas.lan or nas.fritz.box. The server refuses any other, apart from an address or a local name such as localhost.
- STET_BEHIND_PROXY=https says that a proxy in front of it handles TLS. With no proxy, as on a local network, set it to `none`. Passwords and cookies then travel unencrypted.
- DATA is the folder that it saves in, which has to be on a disk that lasts. After the first start, set DATA_THERE=1, so that it won't start empty if that disk is missing. Back it up with `out/backup --from FOLDER --to NEW_FOLDER`, and never with cp.
- ADMIN_EMAIL and ADMIN_PASSWORD add the first chair. Use an address that's yours, since its mail can reset the password. If no chair can sign in, a new address adds another. Any chair can demote or disable the others.
- SMTP is the mail relay's HOST:PORT, and SMTP_LOGIN is user:password@HOST if it needs a login. MAIL_FROM is the sender's address, and SITE_URL is where a mail's links lead.
