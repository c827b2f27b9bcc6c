# Reviews

## 2027-01-08, after "Change the times" (96763ca)
There's one small bug. Nothing was found that loses data, charges wrongly, or lets someone see or change what isn't theirs.

The examples use the ticket's committee. Everyone works every day: Ann from 7 AM to 3 PM, Bo from 3 PM to 11 PM, Cy from 11 PM to 7 AM, and Di from 8 AM to 4 PM.

### Bugs
1. **The place can't be changed on a date that overlaps a session, or in which the clocks change.**
   - Input: as the chair, confirm March 9, 2027, from 9 AM to 5 PM. Add March 9 from 12 PM to 1 PM, in "Rom 5", and open its review. Or confirm November 6, 2027, from 8 PM to 4 AM in UTC, change the zone to America/New_York, and open that review.
   - Right answer: "Change the place" is offered. NOTES.md says "A date's place can be changed until it starts", and neither has started.
   - What it did: both reviews offer only "Change the times". The server accepted a new place for the second when it was sent directly.

### For the owner to decide
Each of these keeps to NOTES.md, and was seen on the built program.
- **A session can't run into the evening if that needs a new consent.** This is NOTES.md's open question. With a longest day of 14 hours, Ann's session from 5 PM to 9 PM can't be made to end at 10 PM, and she can't consent beforehand. Proposing the new times as another date doesn't spare the cancellation: she can consent to that one, but it can't be confirmed while it overlaps the session, and her consent doesn't carry over.
- **Consent follows a session to quite different times.** Ann consents to a day of 15 hours, for 5 PM to 10 PM. The chair moves the session to midnight to 3 AM, before her shift. That's 15 hours too, so it's saved, and she isn't asked again. Should a change of times ask again?
- **Starting later, past midnight, moves a session earlier.** March 17 from 11 PM to 3 AM, put back two hours to 1 AM to 5 AM, starts 22 hours sooner. The ticket asks for that, and the form says that the day stays. But nothing warns of it, and getting to March 18 takes a cancellation.
- **Running overnight gives no warning of missing shifts.** Someone's last entered shift is on April 20, from 7 AM to 3 PM. Their session that evening is made to end at 9 AM the next day. They count as free on the 21st, with no "No shifts entered", so no time off is asked for.

These limits in README.md came from the owner, and still behave as it says:
- One shift on April 20 silences the warning for March 25.
- A shift that someone is away for still makes them short of rest.
- On the night that New York's clocks go forward, 10 PM to 6 AM counts as 8 hours of rest, and is 7.
- Someone who accepted a removed chair's invitation stays a chair.
- A chair can find the length of Ann's day to the hour, by changing the longest day.

### What was tried
All of it was on the built server, and the screens were in Chromium.
- 3,000 random steps were compared with a minute-by-minute model written for this review, with restarts. They mixed shifts, absences, consents, confirmations, cancellations and changes of times.
- The form for times: real keys, Enter, Escape, a double click, a blank field, a slow network, the browser's history and a phone's width. Its session was also canceled, removed and started while it was open.
- The forms for schedules and settings, the map of times, the request as it's printed and while its times change, and the ledger's download with a name that looks like a formula.
- Years from 0 to 9999, times with seconds, and odd or unknown zones.
- A visitor and a member sending the chair's calls, inviting an address that has an account, and restarting with the first chair disabled.
- Two sessions racing for one gap, 30 times, and two chairs demoting each other at once, 20 times.
- 16 members with 1,000 entries each, 100 dates and 50 sessions. The slowest reply was the map's, at 0.3 s.

Not tried: setting the server's clock back, data from an earlier release, and a real mail relay.
