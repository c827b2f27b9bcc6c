# Notes

## Open questions
- **When is an alternate "needed"?** We take it to mean that the delegate is away, or that there is none. The brief also asks for the fewest hours, so each date says what alternates would save, the chair can seat one while reviewing, and a setting seats whoever costs less everywhere. Until that's on, the date marked "Fewest hours" may cost more than another would with alternates.
- **May the allowance be overdrawn?** We say no. The chair can raise it. There is one allowance, and it doesn't renew.
- **What if availability changes after a session is confirmed?** We never refuse the member. The session keeps its people and its charge, and is flagged until the chair confirms it again or cancels it. If it starts first, the flag goes, and the ledger charges someone who had said they'd be away. The alternative is to let the chair correct a session that has been held.
- **What if a session falls through after its start time?** It stays charged. If the employer gives the hours back, the chair raises the allowance.
- **What if a session only started because the zone was wrong?** We say that it stays started, since otherwise a change of zone would win back its hours. The zone can always be corrected, but no time up to the start of that session, or of a date that passed, opens again. So saving a zone further east by mistake, even for a moment, can start a session that's up to a day away, with no warning. The alternative is to refuse such a zone, or to ask first.
- **What if the server's own clock is set back?** We follow it, so a session that was held can be canceled again until the clock catches up. The alternative is to save each start for good, and then a clock that ran fast would lock sessions early.
- **May members choose their own names?** We say yes, and any name, even a colleague's. The time-off request and the ledger use today's names, so a member can change whom those name, and can add a line to the request. The alternative is that only the chair sets names.
- **Does a chair's invitation outlast them?** We say yes. Someone whom they invited as a chair can accept after they're disabled, so the other chairs have to check the list of people. The alternative is to withdraw their invitations.
- **Does canceling need a fresh look, as confirming does?** We say no, so a chair can cancel a session that a co-chair has just reseated. The alternative is to stop them once, and show the change.
- **When are someone's shifts all entered?** We take any shift on or after a date to mean that they're entered that far. So one shift next month silences the warning for the weeks before it. The alternative is for each member to say how far their schedule goes.

## Rules that must always hold
Who may see and do what:
- A visitor sees only the sign-in form. People join by the chair's invitation.
- A member sees the committee, the dates, the sessions and the hours. Of someone else's schedule they see only when it last changed, whether it has shifts as far ahead as a date, and whether that person is away or at work during it. The chair can try any date, so could work out when you're at work or away, though never why.
- Only you can change your shifts and absences, and only you can read your notes on them. That goes for the chair too.
- Only the chair changes the departments, the settings and the dates, and only the chair confirms or cancels a session.

Sessions:
- A session is confirmed only with exactly one person from every department: its delegate or its alternate.
- Nobody holds two posts, so nobody speaks for two departments.
- Nobody is confirmed for a session if they're away for any part of it.
- Only the minutes of a session that overlap someone's shifts are charged, and each of those once.
- If anyone's availability has changed since the chair's screen was loaded, the chair must review it again before confirming.
- Two confirmed sessions never overlap.
- The hours charged are the sum of the confirmed sessions' hours, and never exceed the allowance.
- Once a session has started it can't be confirmed, changed or canceled. It stays started if the zone is changed, or the clocks go back.

## Other rules that a user would notice
- All times are the workplace's, to the minute, in the zone that the chair sets. Changing the zone leaves them reading the same.
- A shift, an absence or a session that ends before it starts runs into the next day. A shift or an absence that ends when it starts lasts 24 hours.
- Time off that begins after midnight in an overnight session is marked "the next day", on screen and in the request.
- A session can't span a change of the clocks, or have the same times as another that isn't canceled. If a new zone puts such a change in a confirmed session, it's flagged for the chair to cancel. If it puts one in a proposed date, that's listed with those that don't work.
- A date's times can't be edited, so the chair removes it and adds another. Its place can be, until it starts.
- Of two dates that cost the same, the earlier ranks first. One that's over the allowance is still ranked, and marked. One that has passed isn't listed.
- Someone with no shifts entered as far ahead as a date counts as free, with a warning, which stays on a confirmed session until it starts.
- Saving a department or the settings, or confirming or canceling any session, also makes the chair review again.
- There's no time-off request for a session while it's flagged, even if the request was already open.
- A canceled session gives its hours back, and stays listed until its time is over.
- A chair may hold a post, and there may be several chairs. Someone who is disabled, or whose invitation is withdrawn, loses their post.
- The allowance is a whole number of hours, and can't be cut below what's charged.
- A pattern that repeats every few weeks counts them from the one that has its first day, and weeks begin on Monday.
- A confirmed session keeps each department's name and each person's post as they were, until it's confirmed again.
- A schedule holds 1,000 entries, and a pattern can skip 500 days. A one-day entry can't be skipped, and an edit forgets the skipped days that are no longer in the pattern.
- Mail is only sent for invitations and passwords. Members see confirmations and cancellations in the app.
