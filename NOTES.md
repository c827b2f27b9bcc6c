# Notes

## Open questions
None.

## Rules that must always hold
Who may see and do what:
- A visitor sees only the sign-in form. People join by the chair's invitation.
- Once someone is no longer a chair, nobody gets in by an invitation that they were the last to send, apart from the older ones in README.md's limits.
- A member sees the committee, the dates, the sessions and the hours. Of someone else's schedule they see only when it last changed, whether it has shifts as far ahead as a date, whether that person is away or at work during it, and whether they're short of rest for it and have consented. The chair can try any date, so could work out when you're at work or away, though never why.
- Nobody else is shown how long your day is, its times, or the length that you consented to.
- Only you give or withdraw your consent, and only until the date starts.
- Only you can change your shifts and absences, and only you can read your notes on them. That goes for the chair too.
- Only a chair changes a name.
- Only the chair changes the departments, the settings and the dates, and only the chair confirms a session, changes its times or cancels it.

Sessions, where changing a session's times has to pass every rule for confirming it:
- A session is confirmed only with exactly one person from every department: its delegate or its alternate.
- Nobody holds two posts, so nobody speaks for two departments.
- Nobody is confirmed for a session if they're away for any part of it.
- Nobody is confirmed for a session short of rest, unless they themselves consented to a day at least that long.
- Only the minutes of a session that overlap someone's shifts are charged, and each of those once. Rest is never charged.
- If anyone's availability has changed since the chair's screen was loaded, the chair must review it again before confirming. Giving or withdrawing consent is such a change.
- Two confirmed sessions never overlap.
- The hours charged are the sum of the confirmed sessions' hours, and the allowance is never overdrawn.
- A later change flags a confirmed session, and never blocks the member. The session keeps its people and its charge until the chair confirms it again or cancels it. Changing its times keeps the people, and works out the charge again.
- A change of times is saved whole or not at all, and leaves every other date's and session's times, people and charge as they were.
- Once a session has started it can't be confirmed, changed or canceled. It stays as it was confirmed, and stays charged, even if it was flagged or falls through. It stays started if the zone is changed, or the clocks go back.
- The time-off request has exactly one line for each person who needs time off. Neither it nor the ledger says anything of rest.
- What the employer gets, printed, saved or copied, holds only the request. While that's open, nothing of the screen behind it is printed, seen or unseen, and no page is blank. That goes for the browser's own Print too.
- No name changes how the rest of its line of the request reads. From left to right, each line has the name, the department and the times, each in one piece, on screen, in print and when it's copied.
- No change of zone starts a session or a date, unless the chair was shown that one and agreed.

## Other rules that a user would notice
- All times are the workplace's, to the minute, in the zone that the chair sets. Changing the zone leaves them reading the same.
- If a new zone would start any session or date, even a canceled one, nothing in the settings is saved at first. The screen lists them, earliest first, and says that this can't be undone. Going back leaves the form as it was typed. Going ahead covers only those that were listed, so the chair is asked again if another would start, or if one has since been confirmed or canceled. Any other change of zone is saved at once.
- The zone can always be corrected, but no time up to the start of a session that has started, or of a date that has passed, opens again.
- We follow the server's clock, even when it's set back.
- A shift, an absence or a session that ends before it starts runs into the next day. A shift or an absence that ends when it starts lasts 24 hours.
- The form for a repeating shift or absence with times says that they apply on each day. For an absence on several days in a row, it also says how to enter an unbroken one.
- Time off that begins after midnight in an overnight session is marked "the next day", on screen and in the request.
- A session can't span a change of the clocks, or have the same times as another that isn't canceled. If a new zone puts such a change in a confirmed session, it's flagged for the chair to cancel or give other times. If it puts one in a proposed date, that's listed with those that don't work.
- A chair is offered "Change the place" on every date and session that hasn't started and isn't canceled, even one that can't be confirmed.
- Delegates come first by default, so an alternate is suggested only if the delegate is away, or short of rest without consent, or there is none. Each date says what alternates would save, the chair can seat one while reviewing, and a setting seats whoever costs less everywhere. Until that's on, the date marked "Fewest hours" may cost more than another would with alternates.
- Of two dates that cost the same, the earlier ranks first. One that's over the allowance is still ranked, and marked. One that has passed isn't listed.
- Someone with no shifts entered as far ahead as a date counts as free, with a warning, which stays on a confirmed session until it starts. Any shift on or after a date means that shifts are entered that far.
- Saving a department or the settings, confirming or canceling any session, or changing any date's times, also makes the chair review again.
- There's no time-off request for a session while it's flagged, even if the request was already open. An open one then prints only that the seats need reviewing, and not why.
- Canceling needs no fresh look, so a chair can cancel a session that a co-chair has just reseated or given other times.
- A canceled session gives its hours back, and stays listed until its time is over.
- A chair may hold a post, and there may be several chairs. Someone who is disabled, or whose invitation is withdrawn, loses their post.
- From the list of people, a chair can rename anyone, including themselves and someone who's only invited. A member sees their own name, and is told to ask a chair. A new name shows everywhere, even on past sessions, and two people may share one.
- A person's name, a department's name and a place are refused if they have a line break or another control character. That includes a tab and Unicode's line and paragraph separators, but not the joiners and direction marks that some scripts need. One that's already saved shows each such character as a space.
- When a chair is disabled or made a member, each invitation that they were the last to send, and that nobody has accepted, is withdrawn in the same step, whatever its role. The screen names those first, and one that's sent while it asks is withdrawn too. Inviting someone again beforehand keeps them. Enabling or promoting the chair again brings none back.
- There is one allowance, which doesn't renew. It's a whole number of hours, which the chair can raise, but can't cut below what's charged. When it refuses a confirmation or a change of times, it gives the shortfall, as in "The allowance is short by 1 min."
- A pattern that repeats every few weeks counts them from the one that has its first day, and weeks begin on Monday.
- A confirmed session keeps each department's name and each person's post as they were, until it's confirmed again, even if its times are changed.
- A schedule holds 1,000 entries, and a pattern can skip 500 days. A one-day entry can't be skipped, and an edit forgets the skipped days that are no longer in the pattern.
- Mail is only sent for invitations and passwords. Members see confirmations and cancellations in the app.
- The review writes out the times of each person's paid time, under their bar.
- While a chair's name is "Chair", as the first one's is, a note beside the request says where to change it. The note isn't copied or printed.
- In the request, a name or a department that has right-to-left letters or direction marks is put between invisible marks, which are copied with it. So is a name that has Arabic digits, if its department begins with neither a letter nor a plain digit, since the two could change places. Any other request has no marks added.
- Any open dialog is printed without the screen behind it. While a request is open, the page's title is "Time-off request", and so is its PDF's.

Changing the times:
- Until a date or a session starts, and unless it's canceled, a chair can change its start and its end from its review. That includes one that overlaps a confirmed session, or in which the clocks change. It keeps its day, its place and its link, and the new times are checked as when a date is added.
- A session stays confirmed with the same people, and their time off and the charge are worked out for the new times. The form shows the present charge and the new one, and can't be saved until it does.
- A session's new times are refused if they overlap another session, overdraw the allowance, or have someone seated who's away, or short of rest without consent. They're also refused while its people aren't one from each department, and until the chair has reviewed any change since the screen was loaded. The form says why, and stays as it was typed.
- A flagged session's times can be changed, if the new ones pass those checks.
- Saving the times that it already has changes nothing, even if it's flagged.
- A chair's own change of times doesn't make them review again on that screen.
- Until it starts, a session whose times were changed after it was confirmed is marked "Was 9 AM – 5 PM" in the list of sessions, with the times before the latest change. That stays if it's confirmed again or canceled. The request and the ledger give only the new times.
- A date isn't removed from a screen that shows times which it no longer has.

Rest and consent:
- The chair sets a longest day, of 8 to 24 whole hours or none, and a rest, of 4 to 12. They start as none and 8, in saved data too. With none, nobody is short of rest.
- Someone's day for a date is that date, joined to their shifts and to the confirmed sessions that seat them, in both directions, across every gap shorter than the rest. It runs from its first minute to its last. A session that's flagged or was held counts, and a canceled one doesn't. A session's old times don't count toward its new ones. Anything beyond 48 hours is one length, "over 48 hours".
- They're short of rest if that's longer than the longest day, unless they're on shift for the whole date.
- Where you hold a post and are short of rest but not away, you're shown your day's length and can consent, whether or not you're seated. That's in both lists and in the review. Anywhere else, consent is refused.
- Consent is for one date, and covers a day up to the length that you were shown, even on a screen that was out of date. It doesn't count while your day is longer, and you can consent again. Consenting to less than you already have changes nothing.
- Consent stays until you withdraw it or the date is removed, even if the date's times change. You can withdraw it even while it isn't needed. It doesn't alter when your schedule is said to have last changed.
- Suggestions, the ranking, what alternates would save and the map of times pass over someone who's short of rest without consent. On the map, consent counts only for the time that is exactly its date.
- A date that lacks only consent is listed with those that don't work, as "Needs consent". It names those who could give it, in the departments that have nobody else. The map marks such times too, and the chair can pick one to add it.
- The review marks everyone who's short of rest, even if they're away. It marks their consent only while that covers their day.
- A session still to come is flagged, with the name, while anyone seated is short of rest without consent. That never blocks the change that caused it, even if that's confirming another session or changing its times.
