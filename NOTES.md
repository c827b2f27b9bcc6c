# Notes

## Open questions
None.

## Rules that must always hold
Who may see and do what:
- A visitor sees only the sign-in form. People join by the chair's invitation.
- Once someone is no longer a chair, nobody gets in by an invitation that they were the last to send, apart from the older ones in README.md's limits.
- A member sees the committee, the dates, the sessions and the hours. Of someone else's schedule they see only when it last changed, whether it has shifts as far ahead as a date, whether that person is away or at work during it, and whether they're short of rest for it and have consented. The chair can try any date, so could work out when you're at work or away, though never why.
- Nobody else is shown how long your day is, its times, or the length that you consented to.
- Only you can change your shifts and absences, read your notes on them, and give or withdraw your consent. That goes for the chair too. A consent only changes until its date starts.
- Only a chair changes a name, the departments, the settings or the dates, and only a chair confirms a session, changes its times or cancels it.

Sessions, where changing a session's times has to pass every rule for confirming it:
- A session is confirmed only with exactly one person from every department: its delegate or its alternate.
- Nobody holds two posts, so nobody speaks for two departments.
- Nobody is confirmed for a session if they're away for any part of it.
- Nobody is confirmed for a session short of rest, unless they themselves consented to a day at least that long.
- Only the minutes of a session that overlap someone's shifts are charged, and each of those once. Rest is never charged.
- The chair must review again before confirming if any of these has changed since their screen was loaded: a schedule, a consent, a department, the settings, any date's times, or any session's confirmation or cancellation. The one exception is their own change of times on that screen.
- Two confirmed sessions never overlap.
- The hours charged are the sum of the confirmed sessions' hours, and the allowance is never overdrawn.
- A later change flags a confirmed session, and is never blocked by it, even if that change is confirming another session or changing its times. Until it starts, a session is flagged while anyone seated is away, has other time off, has lost their post or is short of rest without consent, while a department has been added or removed, or while a new zone's clocks change in it. It keeps its people and its charge until the chair confirms it again or cancels it, apart from a change of its own times.
- A change of times keeps a session's people, and works out their time off and the charge again. It's saved whole or not at all, and leaves every other date's and session's times, people and charge as they were.
- Once a session has started it can't be confirmed, changed or canceled. It stays as it was confirmed, and stays charged, even if it was flagged or falls through. It stays started if the zone is changed, or the clocks go back.
- No change of zone starts a session or a date, unless the chair was shown that one and agreed.

What the employer gets:
- The time-off request has exactly one line for each person who needs time off. Neither it nor the ledger says anything of rest.
- Whether it's printed, saved or copied, and even by the browser's own Print, the employer gets only the request. Nothing of the screen behind it is printed, seen or unseen, and no page is blank. A flagged session has no request, and one that was already open prints only that the seats need reviewing, and not why.
- No name changes how the rest of its line of the request reads. From left to right, each line has the name, the department and the times, each in one piece, on screen, in print and when it's copied.

## Other rules that a user would notice
People:
- A chair may hold a post, and there may be several chairs. Someone who is disabled, or whose invitation is withdrawn, loses their post.
- From the list of people, a chair can rename anyone, including themselves and someone who's only invited. A member sees their own name, and is told to ask a chair. A new name shows everywhere, even on past sessions.
- A person's name, a department's name and a place are refused if they have a line break or another control character. That includes a tab and Unicode's line and paragraph separators, but not the joiners and direction marks that some scripts need. One that's already saved shows each such character as a space.
- When a chair is disabled or made a member, the invitations that go with them are withdrawn in the same step, whatever their roles. The screen names those first, and one that's sent while it asks is withdrawn too. Inviting someone again beforehand keeps them. Enabling or promoting the chair again brings none back.
- Mail is only sent for invitations and passwords. Members see confirmations and cancellations in the app.

Times and zones:
- All times are the workplace's, to the minute, in the zone that the chair sets. Changing the zone leaves them reading the same.
- If a new zone would start any session or date, even a canceled one, nothing in the settings is saved at first. The screen lists them, earliest first, and says that this can't be undone. Going back leaves the form as it was typed. Going ahead covers only those that were listed, so the chair is asked again if another would start, or if one has since been confirmed or canceled.
- The zone can always be corrected, but no time up to the start of a session that has started, or of a date that has passed, opens again.
- A shift, an absence or a session that ends before it starts runs into the next day. A shift or an absence that ends when it starts lasts 24 hours.
- A date or a session can't be given times that span a change of the clocks, or that another has, unless that one is canceled.

Schedules:
- A pattern that repeats every few weeks counts them from the one that has its first day, and weeks begin on Monday.
- The form for a repeating shift or absence with times says that they apply on each day. For an absence on several days in a row, it also says how to enter an unbroken one.
- A schedule holds 1,000 entries, and a pattern can skip 500 days. A one-day entry can't be skipped, and an edit forgets the skipped days that are no longer in the pattern.
- Someone with no shifts entered as far ahead as a date counts as free, with a warning, which stays on a confirmed session until it starts.

The ranking, the review and the allowance:
- Delegates come first by default. Each date says what alternates would save, the chair can seat one while reviewing, and a setting seats whoever costs less everywhere. Until that's on, the date marked "Fewest hours" may cost more than another would with alternates.
- A date that's over the allowance is still ranked, and marked. One that has passed isn't listed, and any other that isn't ranked is listed with those that don't work.
- The review writes out the times of each person's paid time, under their bar.
- There is one allowance, which doesn't renew. It's a whole number of hours, which the chair can raise, but can't cut below what's charged. When it refuses a confirmation or a change of times, it gives the shortfall, as in "The allowance is short by 1 min." The review says "The allowance doesn't cover this.", with the shortfall beside it.

Confirmed sessions:
- A confirmed session keeps each department's name and each person's post as they were, until it's confirmed again, even if its times are changed.
- A session's card gives each of its flags, with the name of whoever it's about. A request that's open gives them on screen, apart from a lack of rest.
- Canceling needs no fresh look, so a chair can cancel a session that a co-chair has just reseated or given other times. A canceled session gives its hours back, and stays listed until its time is over.

The request:
- Time off that begins after midnight in an overnight session is marked "the next day", on screen and in the request.
- While a chair's name is "Chair", as the first one's is, a note beside the request says where to change it.
- A name or a department that has right-to-left letters or direction marks is put between invisible marks, which are copied with it. So is a name that has Arabic digits, if its department begins with neither a letter nor a plain digit, since the two could change places.
- While a request is open, the page's title is "Time-off request", and so is its PDF's. Any other open dialog is also printed without the screen behind it.

Changing the times or the place:
- A chair is offered "Change the times" and "Change the place" on every date and session that hasn't started and isn't canceled, even one that's flagged or can't be confirmed. Its link stays the same.
- For a session, the form shows the present charge and the new one, and can't be saved until it does. If new times are refused, the form says why, and stays as it was typed.
- Until it starts, a session whose times were changed after it was confirmed is marked "Was 9 AM – 5 PM" in the list of sessions, with the times before the latest change. The request and the ledger give only the new times.

Rest and consent:
- The longest day and the rest are whole hours, and the rest starts as 8. With no longest day, nobody is short of rest.
- Someone's day for a date is that date, joined to their shifts and to the confirmed sessions that seat them, in both directions, across every gap shorter than the rest. It runs from its first minute to its last. A session that's flagged or was held counts, and a canceled one doesn't. A session's old times don't count toward its new ones. Anything beyond 48 hours is one length, "over 48 hours".
- They're short of rest if that's longer than the longest day, unless they're on shift for the whole date.
- Where you hold a post and are short of rest but not away, you're shown your day's length and can consent, whether or not you're seated. That's in both lists and in the review. Anywhere else, consent is refused.
- Consent is for one date, and covers a day up to the length that you were shown, even on a screen that was out of date. It doesn't count while your day is longer, and you can consent again.
- Consent stays until you withdraw it or the date is removed. You can withdraw it even while it isn't needed. It doesn't alter when your schedule is said to have last changed.
- What alternates would save, and the map of times, pass over someone who's short of rest without consent, as the ranking does. On the map, consent counts only for the time that is exactly its date.
- A date that lacks only consent is marked "Needs consent". It names those who could give it, in the departments that have nobody else. The map marks such times too, and the chair can pick one to add it.
- The review marks everyone who's short of rest, even if they're away. It marks their consent only while that covers their day.
