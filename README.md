# Quorum

Quorum is a date planner for a union's bargaining committee. It finds when every department can be represented for the fewest paid hours off work.

Each department has a delegate and a backup, called an alternate. Attending a session during a shift uses up an allowance of paid hours that the whole committee shares. Members enter their shifts and absences, and the chair enters the dates that the employer proposes. Quorum seats one person from each department, and ranks the dates by the paid hours that they'd use. When the chair confirms a session, it shows who needs time off, and writes the request to the employer.

## Try it
In this example, a committee of three plans a session for next week. You need Stet, and Node 22.15 or later. From this folder, start Quorum with no data:

    DATA=$(mktemp -d) ADMIN_EMAIL=chair@example.com ADMIN_PASSWORD=solidarity-forever stet run --watch

1. **Sign in as the chair.** Open http://127.0.0.1:8081, and sign in as chair@example.com with the password solidarity-forever.
2. **Set the allowance.** Press "Open the settings", enter 40 for the allowance, and save. Leave the time zone as UTC.
3. **Invite two members.** Under "Committee", press "People". Invite Ann at ann@example.com, and Bo at bo@example.com. No mail is sent, but the terminal prints a link for each.
4. **Add two departments.** Under "Committee", press "Add a department" for each. Kitchen has Ann as its delegate and Bo as its alternate. Stores has you, "Chair", as its delegate.
5. **Enter your shifts.** Under "Schedule", press "Add a shift". Choose "Several days in a row", with no last day, from 8 AM to 4 PM, and save.
6. **Enter their shifts.** In a private window, open Ann's link, choose a password, and sign in as her. Add a shift in the same way, from 7 AM to 3 PM. Then do the same as Bo, from 3 PM to 11 PM.
7. **Propose two dates.** As the chair again, go to "Dates" and press "Add dates". Keep the day that it suggests, which is a week from today. Add it from 9 AM to 12 PM, and again from 2 PM to 5 PM. Close the form to see the ranking:

   | Date | Seated | Paid time | With more alternates |
   |-|-|-|-|
   | 2 PM – 5 PM, marked "Fewest hours" | Ann and Chair | 3 h | |
   | 9 AM – 12 PM | Ann and Chair | 6 h | 3 h |

8. **Confirm the first.** Press its "Review", and then "Confirm this session". It's charged 3 h, and "Hours" shows 37 h left of 40 h.
9. **Ask for the time off.** Under "Sessions", press "Time-off request". You can print it or copy it, and it has your session's day in place of DAY:

       Please release these members from work for the bargaining session on DAY:

       - Ann, Kitchen: 2 PM – 3 PM (1 h)
       - Chair, Stores: 2 PM – 4 PM (2 h)

       That uses 3 h of the committee's paid allowance.

       Chair
       for the bargaining committee

Press Ctrl-C to stop the server. To keep your data from one run to the next, leave out `DATA=$(mktemp -d)`, and it's saved in data/.

## What else it does
- "Find a better time" maps out what other times would cost, so that the chair can make a counter-proposal.
- "Hours" is a ledger of every charge to the allowance.
- If something changes after a session is confirmed, such as a new absence, the session is flagged for the chair to review.
- If the employer asks to start later or run longer, the chair opens the review of that date or session and presses "Change the times". A session stays confirmed with the same people, and is charged for its new times.
- In the settings, the chair can set a longest day, of 8 to 24 hours, and a rest, of 4 to 12. Anyone whom a date would leave short of rest is then only seated with their own consent. There's no longest day until the chair sets one.

NOTES.md has the rest of the rules.

## Limits
- Removing a chair withdraws only the invitations that are still waiting. People who have already accepted stay, even as chairs, so check the list of people.
- An invitation that was saved before Quorum recorded senders stays too, whoever sent it. Withdraw it by hand, or send it again so that it has a sender.
- An invitation that bounced or expired still shows as "Invited", so send it again.
- People who share a name look alike when posts are given, so rename one.
- Quorum follows the server's clock. If that's set back, a session that was held can be canceled again until the clock catches up.
- Any shift on or after a date means that someone's shifts are entered that far. So one shift next month silences the "No shifts entered" warning for the weeks before it.
- "No shifts entered" looks only at the day on which a date starts.
- A repeating entry's times apply on each day, so an absence from Friday to Monday, 3 PM to 9 AM, is four nights. For one unbroken absence, enter the whole days as one absence, and each part day as another.
- A pattern that falls on no day is saved.
- Absences don't alter someone's day. A shift counts toward it even if they're away for that shift, so they should skip one that they won't work. Time spent away counts as rest.
- A day's hours count as the clock reads, even when the clocks change. On those nights, a day or a rest can really be an hour longer or shorter.
- Members are only asked to consent to the times that are saved. So a session can't be given times that need a new consent, until someone else is seated.
- Consent follows a session to any new times, while it covers the day's length.
- A change of times keeps the day, so moving a start from 11 PM to 1 AM makes it earlier.
- Nobody else is shown your day's length, but a chair could work it out by trying other dates and settings.
- Printing is only tested in Chromium. Another browser may add its own header and footer to a request, with the date and the page's address, so turn those off when you print.
- A direction override in a name can reverse the rest of a sentence on the committee's own screens, such as a flag. None of those sentences goes to the employer.

## What's proved
`stet prove` shows that the server keeps the rules below. The proofs count minutes as the workplace's clock reads, and trust Stet's store and its sign-in. They say nothing of the page, or of a call that panics, which saves nothing. Apart from the total charged and the allowance, they cover changes, and not what an earlier release saved.

Who may change what:
- Only a chair changes the departments, the settings, the dates, the sessions or anyone's name.
- Only you change your schedule.
- Only you give or withdraw your consent, and only before the date starts. The exception is that a consent may go when its date is removed.
- Nobody who is found to hold a post is given a second.

Confirming a session, or changing its times:
- It has exactly one person from each department, who is its delegate or its alternate.
- Nobody seated is away for any minute of it.
- Nobody seated is short of rest, unless their consent for that date covers a day at least that long.
- Each person's time off is just the minutes of it that are in their shifts, each once. The charge is the sum of those, so rest adds nothing.
- It's refused if a schedule, a consent, a department, the settings, a confirmation or any date's times have changed since the chair's review was worked out.
- Confirming seats only the people whom the chair chose.
- A chair's confirmation is accepted if it keeps the rules here, unless the session is canceled or the clocks change in it.

Changing the times of a date or a session:
- It keeps its day, its place, its people, and whether it's proposed or confirmed. No other date or session changes, and nor does any consent.
- Its times can't change once it's canceled, or if its old or its new start has passed.
- If its times end up as they were, nothing changes at all.
- The charge that's quoted for a session's new times follows the same rule as the one that's saved.
- A change records the times that a session had. Until it starts, it's listed with the earlier times that are on record.

Sessions and the allowance:
- Confirmed sessions don't overlap.
- The total that's charged is the sum of their charges, and never exceeds the allowance.
- Each session that's listed has the people, the time off and the charge that were confirmed.
- Each one that's still to come is flagged as short of rest for just those seated who are, and who haven't consented.
- Once a session has started it can't be confirmed, and a confirmed one can't be changed or canceled.
- It stays started, even if the zone is changed or the workplace's clocks go back. That doesn't cover the server's own clock being set back.
- Saving the settings starts no session or date, unless the chair agreed to that one as it now stands.

Ranking the dates:
- Every proposed date that hasn't started is listed. It's ranked just when every department has someone who can come, it overlaps no session, and the clocks don't change in it.
- Someone can come unless they're away, or short of rest without consent. Both are found correctly, for the ranking and the review.
- If a delegate and their alternate can both come, the delegate is suggested, unless the committee prefers fewer hours and the alternate costs less.
- A date costs the minutes on shift of those who'd be suggested. The cheapest comes first, and on a tie, the earlier.
- A date lacks only consent just when some department has nobody who can come, and every department has someone who isn't away.

Your own consent and notes:
- Consenting saves the length that you agreed to, unless a longer one is already saved. Withdrawing leaves none.
- Your notes make no difference to whether you're found to be away, at work or without shifts.

What "away" and "in a shift" mean for each kind of pattern is defined, minute by minute, in share/schedules_spec.stet, and "short of rest" in share/rest_spec.stet. They share no code with the searches that they judge. The rules in src/rules.stet are also checked on every change. The compiler checks that only four functions, in src/access.stet, can look inside a saved schedule or consent.

## What's only tested
Everything else is only tested, by `stet test --scripts`, which also needs Chromium and Python.

The proved rules rely on these, or stop short of them:
- **The page.** The tests cover all that it shows, and that it sends back just what someone was shown or typed. One of them plays the example above.
- **Time zones.** The tests cover finding the instant at which a session starts, refusing one in which the clocks change, and saving at once a zone that starts nothing.
- **Posts.** The tests cover looking up the posts that someone already holds.
- **New times.** The tests check that the times quoted and saved are those that were typed, that they're checked as when a date is added, and that good ones are accepted. They also check that a session's earlier times stay on record if it's confirmed again or canceled.
- **The list of sessions.** The tests check that none is missing, that the names are right, and whether each is listed as to come, held or canceled. They cover every flag that isn't for rest, such as one for a new absence.
- **The hours.** The tests cover the hours that are shown as used, booked and left. They compare the shortfall that a refusal gives with what the hours would be overdrawn by.
- **Consent.** The tests check that you're shown your true day, and whom a date names as able to consent.
- **Who may read what.** The tests check that those four functions give nothing away. Scenes are played twice, with a different note, email address or length of day, and every reply to those who mustn't know has to be the same. For a day's length, the chair's replies are only compared for that date.

These are tested too, and not proved:
- A schedule is saved as it was typed, and there's a warning if someone has entered no shifts.
- The map of cheaper times gives the right cost for each.
- The employer gets only the request, in real PDFs on several sizes of paper, and when it's copied. No name reorders its line, going by where Chromium draws each character of generated names.
- A date isn't removed from a screen that shows other times. Its consents go with it, which is also checked on every change.
- Names and places with control characters are refused, and older ones show spaces. Each name in the employer's request is also checked on every call to have none.
- A removed chair's invitations are withdrawn, over generated runs of invitations and changes of role. It's also checked on every change that none is left waiting.
- The server agrees with a plain model over generated runs of reviews, absences, consents, cancellations, waits, restarts and changes of times, of zone or of the longest day.
- The rules hold through races, lost replies and crashes, and a change of times is saved whole or not at all. Each race is only tried in about eight orders, unless you add `--for 1m`.
- The built server copes with 15 departments and 100 dates, with everyone consenting to all of those and 50 confirmed. It also copes with changing their times, with removing a chair who sent 100 invitations, and with a zone that starts 100 dates.

## Reading the code
- share/ has the plain functions for times, schedules, rest, seating, flags and names, which both sides use.
- src/ is the server. Start with state.stet, rules.stet, open_dates.stet, confirming.stet and retiming.stet. Its .tests files play scenes through the real page.
- A file whose name ends in _spec.stet has the terms that its module's claims are written in, and is never built.
- site/ is the page, which starts in site/src/app.stet.

Both tables use extra/data_table. The calendar, the review's bars and the map of times don't, since they're drawings with a fixed order and nothing to sort or filter. Delegates are chosen with a plain select and not a combobox, since a committee is small.

## Putting it online
Stet's pages are experimental. After changing a saved type, run `stet accept`.

For a hosting service, run `stet release --verify --target x86_64-linux-gnu` and then `stet deploy docker`, which adds a Dockerfile and out/backup. Ship everything in out/, and give it these settings. `stet doc DEPLOY BACKUPS` has the rest.
- HOST=0.0.0.0 serves other machines, and PORT is 8080 by default. HOSTS lists the names that people call it by, separated by commas, such as notes.example.com or a router's nas.lan or nas.fritz.box. The server refuses any other, apart from an address or a local name such as localhost.
- STET_BEHIND_PROXY=https says that a proxy in front of it handles TLS. With no proxy, as on a local network, set it to `none`. Passwords and cookies then travel unencrypted.
- DATA is the folder that it saves in, which has to be on a disk that lasts. After the first start, set DATA_THERE=1, so that it won't start empty if that disk is missing. Back it up with `out/backup --from FOLDER --to NEW_FOLDER`, and never with cp.
- ADMIN_EMAIL and ADMIN_PASSWORD add the first chair. Use an address that's yours, since its mail can reset the password. If no chair can sign in, a new address adds another. Any chair can demote or disable the others.
- SMTP is the mail relay's HOST:PORT, and SMTP_LOGIN is user:password@HOST if it needs a login. MAIL_FROM is the sender's address, and SITE_URL is where a mail's links lead.
