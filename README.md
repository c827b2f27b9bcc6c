# Quorum

A date planner for a union's bargaining committee. Members enter their shifts and absences, and the chair enters the dates that the employer proposes. Quorum seats one person from each department, ranks the dates by the paid hours that they'd use, and shows who needs time off for each session that the chair confirms. It also maps out cheaper times to propose, writes the time-off request, and keeps a ledger of the allowance.

If the employer asks to start later or run longer, the chair opens the review of that date or session and presses "Change the times". A session stays confirmed with the same people, and is charged for its new times.

In the settings, the chair can set a longest day, of 8 to 24 hours, and a rest, of 4 to 12. Anyone whom a date would leave short of rest is then only seated with their own consent. There's no longest day until the chair sets one.

    ADMIN_EMAIL=you@example.com ADMIN_PASSWORD=… stet run --watch

Open http://127.0.0.1:8081 and sign in with those, as the chair. The first screen leads you through setting the allowance, inviting people and adding departments. `stet run` prints each invitation's link in place of mailing it. It and the tests need Node 22.15 or later.

NOTES.md has the rules.

## Limits
- Removing a chair withdraws only the invitations that are still waiting. People who have already accepted stay, even as chairs, so check the list of people.
- An invitation that was saved before Quorum recorded senders stays too, whoever sent it. Withdraw it by hand, or send it again so that it has a sender.
- Quorum follows the server's clock. If that's set back, a session that was held can be canceled again until the clock catches up.
- Any shift on or after a date means that someone's shifts are entered that far. So one shift next month silences the "No shifts entered" warning for the weeks before it.
- Absences don't alter someone's day. A shift counts toward it even if they're away for that shift, so they should skip one that they won't work. Time spent away counts as rest.
- A day's hours count as the clock reads, even when the clocks change. On those nights, a day or a rest can really be an hour longer or shorter.
- Members are only asked to consent to the times that are saved. So a session can't be given times that need a new consent, until someone else is seated.
- Nobody else is shown your day's length, but a chair could work it out by trying other dates and settings.

## What's proved
`stet prove` shows that no mutation can break these. They're also checked on every change, in src/rules.stet. Here, changing a session's times counts as confirming it.
- Only a chair changes the departments, the settings, the dates, the sessions or anyone's name. Only you change your schedule.
- When a session is confirmed, it has exactly one seat for each department, held by its delegate or its alternate.
- Nobody is given a second post. That the store's index lists both posts of each department is only tested.
- When a session is confirmed, nobody seated is away for any minute of it. Their time off is just the minutes of it that are in their shifts, each once, and the charge is the sum of those. That a later change flags the session is only tested.
- When a session is confirmed, nobody seated is short of rest, unless their saved consent for that date covers a day at least that long. Rest adds nothing to the charge.
- Only you give or withdraw your consent, and only before the date is found to have started. It also goes if the date is removed.
- Every change to a schedule, a consent, a department, the settings, a confirmation or a date's times makes a new revision, and a confirmation has to carry the latest.
- A change of times keeps the place, the people, and whether it's proposed or confirmed. It isn't made once the date is canceled, or once its old or its new start is found to have passed.
- Confirmed sessions don't overlap. The hours charged are their sum, and never exceed the allowance.
- A session isn't confirmed once it's found to have started, and a confirmed one isn't changed then. No change makes it unstarted again, even a change of zone. Finding the instant at which it starts is only tested.

These are proved of particular calls:
- Confirming only succeeds if the revision that the chair sent is the latest, and it seats only people whom they sent. A review's revision is that of the schedules it shows. That the page sends back the revision which the chair reviewed is only tested.
- A chair's confirmation is accepted if it keeps the rules above, the session isn't canceled, and no change of the clocks is found in it. Finding one is only tested.
- Changing the times alters no other date or session, and no consent. It keeps the day on which it starts, and the times that it already has change nothing. That the times are saved as they were typed, that they're checked as when a date is added, and that good ones are accepted, are only tested.
- A session's new times are only saved if the revision that the chair sent is the latest. Both their quoted charge and their saved one are the minutes that those seated would be on shift. That the form shows that quote is only tested.
- Changing a session's times records the ones that it had, and the list gives those just until it's found to have started. That confirming it again or canceling it keeps them, and how the page words them, are only tested.
- A session that has started stays so as time passes, even when the workplace's clocks go back. That doesn't cover the server's own clock being set back.
- Saving the settings starts no session or date unless the call lists that one, with its times and whether it's proposed, confirmed or canceled. That the page sends just the list which the chair was shown, and that any other zone is saved at once, are only tested.
- Whether someone is short of rest, and whether their consent covers their day, is found correctly for the ranking and the review. Each session that's listed and still to come marks just those seated who are short of rest without consent. That the page then flags it is only tested.
- Consenting saves the length that was sent, unless a longer one is already saved, and withdrawing leaves none. That you're shown your true day, and that the page sends the length which it showed, are only tested.
- A department gets a seat whenever its delegate or its alternate can come, which means that they aren't away, or short of rest without consent. If both can come, the delegate is suggested, unless the committee prefers fewer hours and the alternate costs less.
- Every proposed date that hasn't started is listed, and is ranked just when it has a quorum, no clash and no change of the clocks that's found. Its cost is the minutes on shift of those who'd be suggested. The cheapest comes first, and on a tie, the earlier.
- A date is found to lack only consent just when some department has no seat, and each has someone who isn't away. Whom it names is only tested.
- Each session that's listed has the people, the time off and the charge that were confirmed. That none is missing, the names that it shows, and how the page words the employer's request, are only tested.
- Someone's notes make no difference to whether they're found to be away, at work or without shifts.

What "away" and "in a shift" mean for each kind of pattern is defined, minute by minute, in share/schedules_spec.stet, and a day's length in share/rest_spec.stet. They share no code with the searches that they judge.

The proofs say nothing of a call that panics, which saves nothing. They take the word of Stet's store and its sign-in. Apart from the total and the allowance, the rules are about changes, and not about rows that an earlier release saved.

The compiler checks that only four functions, in src/access.stet, can look inside a saved schedule or consent.

## What's only tested
Everything else, by `stet test --scripts`:
- All that the page shows, the warning that someone has entered no shifts, the map of cheaper times, and that a schedule is saved as it was typed.
- That a date isn't removed from a screen that shows other times.
- That names and places with control characters are refused, and that older ones show spaces. Each name in the employer's request is also checked on every call to have none.
- Who may read what. Scenes are played twice, with a different note, email address or length of day, and every reply to those who mustn't know has to be the same. For a day's length, the chair's are only compared for that date.
- That a removed chair's invitations are withdrawn, over generated runs of invitations and changes of role. src/rules.stet also checks on every change that none is left waiting.
- What takes several changes. The server is compared with a plain model over generated runs of reviews, absences, consents, cancellations, waits, restarts and changes of times, of zone or of the longest day.
- What happens with races, lost replies and crashes, including that a change of times is saved whole or not at all. Each race is only tried in about eight orders, unless you add `--for 1m`.
- That the built server copes with 15 departments and 100 dates, with everyone consenting to all of those and 50 confirmed, with changing their times, with removing a chair who sent 100 invitations, and with a zone that starts 100 dates.

## Reading the code
- share/ has the plain functions for times, schedules, rest, seating and names, which both sides use.
- src/ is the server. Start with state.stet, rules.stet, confirming.stet and retiming.stet. Its .tests files play scenes through the real page.
- A file whose name ends in _spec.stet has the terms that its module's claims are written in, and is never built.
- site/ is the page, which starts in site/src/app.stet.

Both tables use extra/data_table. The calendar, the review's bars and the map of times don't, since they're drawings with a fixed order and nothing to sort or filter. Delegates are chosen with a plain select and not a combobox, since a committee is small.

## Putting it online
Stet's pages are experimental. After changing a saved type, run `stet accept`.

For a hosting service, run `stet release --verify --target x86_64-linux-gnu` and then `stet deploy docker`, which adds a Dockerfile and out/backup. Ship everything in out/, and give it these settings. `stet doc DEPLOY BACKUPS` has the rest.
- HOST=0.0.0.0 serves other machines, and PORT is 8080 by default. HOSTS lists the names that people call it by, separated by commas, such as notes.example.com or a router's nas.lan or nas.fritz.box. The server refuses any other, apart from an address or a local name such as localhost.
- STET_BEHIND_PROXY=https says that a proxy in front of it handles TLS. With no proxy, as on a local network, set it to `none`. Passwords and cookies then travel unencrypted.
- DATA is the folder that it saves in, which has to be on a disk that lasts. After the first start, set DATA_THERE=1, so that it won't start empty if that disk is missing. Back it up with `out/backup --from FOLDER --to NEW_FOLDER`, and never with cp.
- ADMIN_EMAIL and ADMIN_PASSWORD add the first chair. Use an address that's yours, since its mail can reset the password. If no chair can sign in, a new address adds another. Any chair can demote or disable the others.
- SMTP is the mail relay's HOST:PORT, and SMTP_LOGIN is user:password@HOST if it needs a login. MAIL_FROM is the sender's address, and SITE_URL is where a mail's links lead.
