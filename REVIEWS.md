# Reviews
The bugs below have been fixed, and the owner has settled the questions. README.md lists the limits that stay.

## 2027-01-08, after "Change the times" (96763ca)
There's one small bug. Nothing was found that loses data, charges wrongly, or lets someone see or change what isn't theirs.

The examples use the ticket's committee. Everyone works every day: Ann from 7 AM to 3 PM, Bo from 3 PM to 11 PM, Cy from 11 PM to 7 AM, and Di from 8 AM to 4 PM.

### Bugs
1. **The place can't be changed on a date that overlaps a session, or in which the clocks change.**
   - Input: as the chair, confirm March 9, 2027, from 9 AM to 5 PM. Add March 9 from 12 PM to 1 PM, in "Rom 5", and open its review. Or confirm November 6, 2027, from 8 PM to 4 AM in UTC, change the zone to America/New_York, and open that review.
   - Right answer: "Change the place" is offered. NOTES.md says "A date's place can be changed until it starts", and neither has started.
   - What it did: both reviews offer only "Change the times". The server accepted a new place for the second when it was sent directly.

### For the owner to decide
Each of these keeps to NOTES.md, and was seen on the built program.
- **A session can't run into the evening if that needs a new consent.** This is NOTES.md's open question. With a longest day of 14 hours, Ann's session from 5 PM to 9 PM can't be made to end at 10 PM, and she can't consent beforehand. Proposing the new times as another date doesn't spare the cancellation: she can consent to that one, but it can't be confirmed while it overlaps the session, and her consent doesn't carry over.
- **Consent follows a session to quite different times.** Ann consents to a day of 15 hours, for 5 PM to 10 PM. The chair moves the session to midnight to 3 AM, before her shift. That's 15 hours too, so it's saved, and she isn't asked again. Should a change of times ask again?
- **Starting later, past midnight, moves a session earlier.** March 17 from 11 PM to 3 AM, put back two hours to 1 AM to 5 AM, starts 22 hours sooner. The ticket asks for that, and the form says that the day stays. But nothing warns of it, and getting to March 18 takes a cancellation.
- **Running overnight gives no warning of missing shifts.** Someone's last entered shift is on April 20, from 7 AM to 3 PM. Their session that evening is made to end at 9 AM the next day. They count as free on the 21st, with no "No shifts entered", so no time off is asked for.

These limits in README.md came from the owner, and still behave as it says:
- One shift on April 20 silences the warning for March 25.
- A shift that someone is away for still makes them short of rest.
- On the night that New York's clocks go forward, 10 PM to 6 AM counts as 8 hours of rest, and is 7.
- Someone who accepted a removed chair's invitation stays a chair.
- A chair can find the length of Ann's day to the hour, by changing the longest day.

### What was tried
All of it was on the built server, and the screens were in Chromium.
- 3,000 random steps were compared with a minute-by-minute model written for this review, with restarts. They mixed shifts, absences, consents, confirmations, cancellations and changes of times.
- The form for times: real keys, Enter, Escape, a double click, a blank field, a slow network, the browser's history and a phone's width. Its session was also canceled, removed and started while it was open.
- The forms for schedules and settings, the map of times, the request as it's printed and while its times change, and the ledger's download with a name that looks like a formula.
- Years from 0 to 9999, times with seconds, and odd or unknown zones.
- A visitor and a member sending the chair's calls, inviting an address that has an account, and restarting with the first chair disabled.
- Two sessions racing for one gap, 30 times, and two chairs demoting each other at once, 20 times.
- 16 members with 1,000 entries each, 100 dates and 50 sessions. The slowest reply was the map's, at 0.3 s.

Not tried: setting the server's clock back, data from an earlier release, and a real mail relay.

## 2027-01-08, a second look (71f0e46)
There are two new bugs, and the first gives the employer the committee's private plans. Nothing was found that loses data or charges wrongly. The code hasn't changed, so the bug above still stands. The examples use the same committee.

### Bugs
1. **A time-off request that's saved as a PDF has the whole Sessions screen in it, as hidden text.**
   - Input: set a longest day of 14 hours. Add March 9 and 11, 2027, from 9 AM to 5 PM. Cy consents to both, and the chair confirms both with Ann and Cy. For March 11, Cy then withdraws consent, and Ann enters an absence. As the chair, open the request for March 9, and print it to a PDF, as one would to email it. Open that file, select all, copy and paste.
   - Right answer: the file has the letter and nothing else, since it goes to the employer. NOTES.md says that the request says nothing of rest, and "Nobody else is shown how long your day is, its times, or the length that you consented to."
   - What it did: the page looks like the letter alone, so the chair has no warning. But the file's text has every listed session, with "In their own time: Cy (Stores delegate)" and "Ann is now away. Cy is short of rest, and hasn't consented." When Cy is made a chair and prints it, it also has "Attending makes your day 32 h, which leaves you short of rest. You've consented to a day of 32 h." That one ran on to a second page, which looks blank.
   - It needs no rest or flags. With none, the file still has the other sessions, and who attends in their own time. The PDFs came from headless Chromium's own printing, and no other browser was tried.
2. **A name in a right-to-left script scrambles its line of the request.**
   - Input: rename Di to "דוד כהן", and Stores to "מחסן". Rename Ann to "ليلى حسن", and Kitchen to "3 West". Confirm March 9, from 9 AM to 5 PM, with Ann and Di, and open the request.
   - Right answer: each line shows the name, the department and the times, with each in one piece. NOTES.md allows for such scripts, and the employer has to be able to read when the time off starts.
   - What it did: from left to right, Di's line shows as `- 9 :DEPARTMENT ,NAME AM – 4 PM (7 h)`, so the hour is parted from its "AM". Ann's shows as `- 3 ,NAME West: 9 AM – 3 PM (6 h)`.

### For the owner to decide
Each of these keeps to NOTES.md, and was seen on the built program.
- **A long weekend that's entered as one absence leaves its days free.** To be away from Friday at 3 PM until Monday at 9 AM, Cy chooses "Several days in a row", March 19 to 22, and "Only part of the day", 3 PM to 9 AM. That's saved as four nights, so Cy isn't away on Saturday from 10 AM to 2 PM. The form's only hint is "It ends on the next day."
- **A pattern that falls on no day is saved with no warning.** An absence on Saturdays, from Monday, March 15 to Friday, March 19, is listed as "Sat, Mar 15 to Mar 19".
- **Two people with one name can't be told apart when giving a post.** Invite Sam Lee at a mistyped address, and then at the right one. The department's form offers "Sam Lee" twice, with no address and no mark on the one who's only invited.
- **The chair isn't told that an invitation failed.** One that the relay refuses, with a 550, is accepted like any other, and only the server's log says so. One that has expired is still listed as invited.

### What was tried
All of it was on the built server, and the screens were in Chromium.
- Data from three earlier releases (b4db6c8, 4dea737 and a52961a), upgraded after a kill. Nothing was lost, and their sessions could be given new times. Each of those releases then refused to start on the newer data.
- The server's clock set back by a day, and forward by a year and back again. As README.md says, a held session counts as still to come while the clock is behind.
- Mail through a small local SMTP relay that refused, deferred, hung and went down, with a restart while mail was waiting, and odd addresses. No bad address held up another, and a withdrawn invitation wasn't sent.
- Links that had expired, or whose sender or owner had been removed, and ADMIN_EMAIL set to a member's or an invited address.
- A shared browser, with a form left open as one member is signed out and another signs in. A chair demoted and disabled with screens open, nine tabs at once, confirming while offline, and a session starting on an open screen.
- The forms for dates and departments, the ledger's search, a request for 47 departments, seven browser languages and zones, a phone's width, and plain HTTP under a name in HOSTS.
- A journal cut short, a missing data folder with DATA_THERE, and two servers on one folder. Each refused to start.

Not tried: a relay with TLS or a login, and out/backup, since `stet deploy` needs a tool that this toolchain lacks.
