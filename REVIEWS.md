# Reviews

## 2027-01-08, of b3c63be
**No bug found.**

### What I tried
All of it ran on the built server, with Chromium and a local mail relay. Only the waits of a day or more were simulated.
- **Reminders:** 16 presses at once, a repeated request, kills while mail was held, closing and discarding meanwhile, dead mailboxes among good ones, missing mail settings, odd titles, dates and addresses, and the link while signed out. Neither a mail's headers nor the page's live updates showed whose accounts were in.
- **The merge:** 150 random debriefs, with ties and overlapping log times, against a model of my own. The page's order, ranges, verdicts, counts and topics all matched, and each chain held.
- **The page:** slow and dead connections, two tabs, two facilitators on one finding, a shared browser after signing out, and a phone. The minutes printed the same for a member and a facilitator. With 40 events and 764 rejected statements, closing took 0.03 s and the page opened within 2 s.
- **The rest:** visitors, members and disabled members making calls that aren't theirs, malformed accounts, and a data file cut short, which starts with what's left and says so in the log.

### For the owner to decide
README.md or NOTES.md allows each of these, but they could hurt someone. I saw each happen. The worst is first.

1. **A facilitator and one ally can read a member's account.** With only Cy's account in, Fay added herself and Di to the open crew. Each handed in "A before B", and Fay closed. The timeline was Cy's whole account, C A D B, and the closed debrief doesn't show who was added. Should a facilitator be able to do all of that unchecked?
2. **A time on the wrong day can reverse a timeline for good.** "Paged" is at 19:30, and "Fire out" at 08:00 the next morning, with Day left as it was. That's 11½ hours apart, so there was no warning. All four accounts were rejected by the log, and the debrief can't be corrected or discarded. Is a warning enough only for gaps over 12 hours?
3. **A member can get two reminders within 24 hours.** The relay was down for 23 hours 40 minutes after a press. Di's mail then went, the next press was allowed 20 minutes later, and she got both. The ticket says "No debrief sends two reminders within 24 hours". Is counting from press to press what you meant?
4. **A facilitator isn't told when mail doesn't go.** With a relay that refused the address, or a login that couldn't work, the press succeeded, named nobody and started the 24 hours. Only the server's log shows a failure. Naming the member would show that they hadn't handed in, but should anyone hear that mail is failing?
5. **Someone who was out of reach has to wait a day.** Only Di's account was missing, and she was disabled. The press mailed nobody, and once an admin had enabled her, the next was refused. The names of those out of reach also go once the facilitator changes tab, and a withdrawn invitee is only "Former member". Is that enough to have an admin sort them out?
6. **A long outage loses a member's moves.** Two that were made before 45 seconds offline were undone, and the page said so. Is that acceptable where the signal is poor?
7. **The server's log has who handed in or asked, and when,** by member id. Is whoever reads it outside the chain of command?

Two smaller things: a kill just as the relay took a mail sent it twice, under one id, and a title that's one very long word runs off the screen.

## 2027-01-08, a second review, of 1d3f590
**No bug found.** This one looked where the first didn't, and the first one's questions still stand.

### What I tried
It ran on the built server with Chromium, except that links were left to expire in a simulation.
- **Joining and roles:** inviting an address twice, or in another case, odd addresses, links after a withdrawal, a disabling, a new password or their expiry, invitations held through a kill, two admins demoting each other at once, a demotion with the screen open, and calls from another site.
- **Setting up:** odd times, dates and labels, typing ahead on a slow line, two facilitators editing one event, and a debrief or finding that changes while "Discard", "Close" or "Remove" is being confirmed.
- **Giving an account:** moving events by mouse, finger and keyboard, double clicks, leaving or signing out with moves on their way, and another member signing in on that browser. No move went into the wrong account.
- **The timeline:** A4 minutes from a light and a dark screen, a chain longer than a sheet, and far time zones. In 300 equal ties, the event listed first won 158.
- **Running it:** upgrading from the release before reminders with a page open, going back, a second server on the same data, a linked or missing data folder, and plain HTTP under a local name. When the disk stopped taking writes, the next save was refused, and all 2,122 before it were kept. With 600 closed debriefs, the list took 22 ms.

I didn't try backups or Docker, since `stet deploy docker` didn't run with this copy of Stet, nor TLS or any other browser.

### For the owner to decide
Nothing in SPEC.md, README.md or NOTES.md rules these out, but they could hurt someone. I saw each happen. The worst is first.

1. **A facilitator can overrule the whole crew by typing log times.** Four accounts said "Water on" before "Power off", and neither had a time. Fay then entered 10:00 and 10:01 the other way round, and closed. All four got "The radio log says otherwise". The crew can't see the times until they're final, and the page doesn't show who entered them or when. Since a captain may facilitate, should someone else check the times?
2. **Closing doesn't notice that a log time has just changed.** "Power off" was at 10:00 and "Water on" at 10:05. While Fay had "Close this debrief?" open, another facilitator changed 10:00 to 11:00. She wasn't told, and it closed backwards, against all three accounts, for good. A changed count of accounts does stop her. Should a changed time?
3. **In a crew of three, one member can read the other two accounts, with no ally or role.** Ann took her own statements from the counts that her page is sent. What was left was exactly the statements of C A B and E D B, without names. You've settled that three are enough, but the account's screen says only "No other member sees your account". Should it warn a small crew?
4. **A disabled admin's invitations still work.** Al invited another address as an admin, and was then disabled. The link still worked, and made a new admin. Should disabling an admin end the invitations that they sent?
5. **Nothing on the page says what to do when the clocks go back.** "Water on" at 02:50 and "Roof falls" at 02:10, twenty minutes later, closed backwards with no warning. Only NOTES.md says to enter all times by one clock. Should the form say so?
6. **"Outweighed" can rest on the lot.** Two accounts said A before B, two the opposite, and four B before C. A fifth said C before A, which no account contradicts by itself. The same accounts closed once with that accepted, and twice with it "Outweighed". Should its card say that the lot decided it?

Two smaller things: a half-typed finding is lost without warning on going to another screen, and once a member who has handed in is disabled, no event can be added until they're enabled and take their account back.

## Since those reviews
The owner had five of these mended: late crew, a changed log, a removed admin's invitations, moves in an outage, and mail that doesn't go. A member is also now warned that the timeline may give them away. The other questions above are settled as built.
