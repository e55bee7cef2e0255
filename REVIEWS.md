# Reviews

## 2027-01-08, of b3c63be
**No bug found.**

### What I tried
All of it ran on the built server, with Chromium and a local mail relay. Only the waits of a day or more were simulated.
- **Reminders:** 16 presses at once, a repeated request, kills while mail was held, closing and discarding meanwhile, dead mailboxes among good ones, missing mail settings, odd titles, dates and addresses, and the link while signed out. Neither a mail's headers nor the page's live updates showed whose accounts were in.
- **The merge:** 150 random debriefs, with ties and overlapping log times, against a model of my own. The page's order, ranges, verdicts, counts and topics all matched, and each chain held.
- **The page:** slow and dead connections, two tabs, two facilitators on one finding, a shared browser after signing out, and a phone. The minutes printed the same for a member and a facilitator. With 40 events and 764 rejected statements, closing took 0.03 s and the page opened within 2 s.
- **The rest:** visitors, members and disabled members making calls that aren't theirs, malformed accounts, and a data file cut short, which starts with what's left and says so in the log.

### For the owner to decide
README.md or NOTES.md allows each of these, but they could hurt someone. I saw each happen. The worst is first.

1. **A facilitator and one ally can read a member's account.** With only Cy's account in, Fay added herself and Di to the open crew. Each handed in "A before B", and Fay closed. The timeline was Cy's whole account, C A D B, and the closed debrief doesn't show who was added. Should a facilitator be able to do all of that unchecked?
2. **A time on the wrong day can reverse a timeline for good.** "Paged" is at 19:30, and "Fire out" at 08:00 the next morning, with Day left as it was. That's 11½ hours apart, so there was no warning. All four accounts were rejected by the log, and the debrief can't be corrected or discarded. Is a warning enough only for gaps over 12 hours?
3. **A member can get two reminders within 24 hours.** The relay was down for 23 hours 40 minutes after a press. Di's mail then went, the next press was allowed 20 minutes later, and she got both. The ticket says "No debrief sends two reminders within 24 hours". Is counting from press to press what you meant?
4. **A facilitator isn't told when mail doesn't go.** With a relay that refused the address, or a login that couldn't work, the press succeeded, named nobody and started the 24 hours. Only the server's log shows a failure. Naming the member would show that they hadn't handed in, but should anyone hear that mail is failing?
5. **Someone who was out of reach has to wait a day.** Only Di's account was missing, and she was disabled. The press mailed nobody, and once an admin had enabled her, the next was refused. The names of those out of reach also go once the facilitator changes tab, and a withdrawn invitee is only "Former member". Is that enough to have an admin sort them out?
6. **A long outage loses a member's moves.** Two that were made before 45 seconds offline were undone, and the page said so. Is that acceptable where the signal is poor?
7. **The server's log has who handed in or asked, and when,** by member id. Is whoever reads it outside the chain of command?

Two smaller things: a kill just as the relay took a mail sent it twice, under one id, and a title that's one very long word runs off the screen.
