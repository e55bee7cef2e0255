# Brigade Debrief Timeline

After a fire, junior volunteers tend to adopt the captain's version of what happened. This web app lets each of the crew say in private which events came before which, and merges those accounts into one timeline that names nobody.

An account is made of statements, such as "the power was off before the water was on". When the debrief closes, the statements that the most accounts make are accepted first. One that contradicts those, or the radio log, is rejected, and goes on the agenda for the brigade's meeting. Rank adds no weight.

## Running a first debrief
You need Stet, and Node 22.15 or later. This example takes one browser, in which you play each person in turn.

1. **Start the server.** Run these in an empty folder, with this repository's address in place of REPOSITORY. Wait for `ready 8080`, and leave it running. It saves everything in the folder data/.

       git clone REPOSITORY .
       ADMIN_EMAIL=you@example.com ADMIN_PASSWORD=choose-a-long-one stet run

2. **Invite the brigade,** since nobody can join by themselves. Open http://127.0.0.1:8080, and sign in as the admin, with that address and password. Go to "Brigade", and press "Invite someone". Invite Fay at fay@example.com as a facilitator. Then invite Ann, Bo and Cy as members, at ann@example.com, bo@example.com and cy@example.com.

3. **Have each of them choose a password.** Online, each person is mailed a link. Here the server prints that mail in your terminal instead, with a different code for each person:

       mail: not sent, to "fay@example.com": "You're invited"
       mail:   "http://127.0.0.1:8080/reset#CODE"

   Open the link, without its quotes. Type a password of at least eight characters, and press "Set password" and then "Sign in with it". Sign in with their address and that password. Do this for all four. From now on, press "Sign out" to change person.

4. **As Fay, set up the debrief.** Press "New debrief", name the callout "Shed fire", date it 1 December 2026, and press "Create draft". Add four events: Paged with the log time 21:40, Power off, Water on, and Roof falls with the log time 22:10. Pick Ann, Bo and Cy under "Crew", and press "Open for accounts".

5. **As each of the crew, give an account.** Press "Give your account", pick the events in this order, and press "Hand in my account".
   - Ann and Bo each pick Paged, Power off, Water on, Roof falls.
   - Cy picks Paged, Water on, Power off, Roof falls.

6. **As Fay, close the debrief.** Go to "Shed fire", which now says "3 of 3 handed in". Press "Close and merge", check the two log times, and press "Close it".

The timeline is Paged, Power off, Water on, Roof falls, with 6 statements accepted and 1 rejected. The agenda's one topic is Power off. Click it, and its card shows Water on before Power off as "Outweighed", with "1 account says this, 2 say the opposite, 0 say neither".

If a real crew is slow to hand in, a facilitator can press "Send a reminder". At the meeting, any member can privately ask to talk about a topic. A facilitator records a finding for each and notes the lessons, and "Print" gives the minutes.

## What's proved and what's only tested
A proof covers every case, while a test tries only some. The proofs are about what the server saves and replies. They trust Stet to store the data and to say who is signed in, and they say nothing of a call that crashes. Below, "a facilitator" includes an admin.

### The timeline
These are proved of each new timeline, but not of one that an earlier release made:
- It counts each account that was handed in for its debrief once, and no other. There are at least three.
- It has each event once, with its log time. Its order agrees with every accepted statement, and never goes against the log.
- Every statement is accepted or rejected, and its support is the number of accounts that make it.
- Each rejected statement comes with the strongest chain that contradicts it, made of log times and of accepted statements with at least as much support. Its verdict, such as "Outweighed", correctly says whether it lost to the log, to better supported statements or in a tie.
- Given the same draw of lots for ties, it's the same whoever closes, whatever anyone's rank, and whoever gave which account.

It's only tested that the draw is even and that ties go by it. So are the counts and positions that are shown beside events and on cards.

### Privacy
These are proved:
- No reply about a debrief depends on what other people's accounts say, or on whose they are. Only the number that are in shows, and then the timeline. That holds for facilitators too.
- No reply about a debrief depends on who else has asked for a topic. Only the count shows.
- What a saved account says is read only for its author, or to close its debrief.

It's only tested that signing in, passwords, inviting and the lists of members give none of that away. It's also only tested that visitors and members are kept from drafts and other screens that aren't theirs, and that members can't learn the log times before closing. No proof covers timing, mail or the server's log, and the timeline itself can give an account away (see "Limits").

### Accounts and closing
These are proved:
- Only its author changes an account, and only while they're on the crew of an open debrief, though discarding the debrief deletes it.
- What a member arranges is what's saved, and what they hand in is what they were looking at.
- Only a facilitator changes a debrief. While it's open, it loses no crew, and no event is reworded or removed. While an account is in, no event is added, and only an admin adds crew.
- A facilitator can close an open debrief exactly when at least three accounts are in, the count and the log are the ones that they say they saw, and they've confirmed every gap of over 12 hours in that log.
- Once a debrief has closed, neither it nor its timeline changes.

It's only tested that the closing question lists that log, and sends back what it listed. So are reading typed times, what it takes to open a debrief, spotting an account that contradicts itself, and keeping a member's moves through an outage.

### The meeting
These are proved:
- Every rejected statement is in exactly one topic, and the agenda has each topic once, with its finding and its count of asks.
- Any member can ask about a topic, or take that back, and counts once.
- Only a facilitator records a finding or a lesson, and only after closing. A finding is saved or removed only if the topic's finding and count of asks are the ones that they say they saw. Saving it clears that topic's asks, and no other's.

It's only tested which events get topics, how a topic's support and position are worked out, which outcomes suit it, and how many are talked through.

### Reminders and invitations
These are proved:
- Only a facilitator's press picks people to remind, and it picks only those of the crew who hadn't handed in. It changes no account.
- A debrief's reminders are pressed at least 24 hours apart, and each queues one receipt, for whoever pressed. The server says that mail is stuck exactly when that receipt has been on record as held for ten minutes.
- Only an admin gets the permission that it takes to invite, remove, disable or enable someone, or to give a role.

It's only tested that a reminder misses nobody, what each mail says, whom it reaches, and when a held one goes or is dropped. It's only tested that nobody joins without an invitation. That a removed admin's invitations are withdrawn isn't proved, but it's tested, and the server checks on every change that each waiting invitation's last sender is still an admin.

### Everything else
All that the page draws is only tested, including the printed minutes. So are races between people, lost replies, crashes, data from earlier releases, and a debrief of the largest size.

## Limits
**An admin is trusted,** and so should be outside the chain of command. One who invites made-up members can read an account from the timeline. Whoever runs the server is trusted too, since its data folder has the accounts, and its log says who handed one in or took it back, and when.

**The timeline can give an account away.** No rule can stop allies who are already on the crew. Two of them can hand in next to nothing, have the debrief closed with one other account in, and read that from the timeline. With only three accounts, each author can subtract their own and may be able to read the other two, though without names. A statement that every account makes tells what each said, and an event that only one person could have seen points to them. Someone who watches you as the count of accounts moves can tell that you've handed in.

**An ask is secret only up to a point.** Nobody else is shown who asked, not even an admin, and the minutes don't say. But:
- The count is shown as it changes, so someone who sees you tap your phone, or knows that only you were signed in, can tell. Asking before the meeting is safer.
- People who tell each other what they asked learn how many of the rest did, and if everyone has asked, the count says so. An admin who disables the others can tell whose ask moves it.
- People may guess from the topic, if only one member could have seen its event.
- Your own screen shows your asks, even on a projector or when it's left signed in.
- The server's data folder and its backups have who asked for which topic, and may still have asks that were cleared or taken back. Its log says who asked or took back an ask, when and in which debrief.

**A log time may be on the wrong day.** The app warns only of a gap of over 12 hours between neighboring times. A smaller slip goes unnoticed, as does a wrong day that leaves no such gap, so read the times before you close.

**Moves that are marked "Not saved yet" are only in that page's memory.** They outlast a lost signal, and going to another of the app's screens. Reloading, closing the page, signing out, or a phone discarding the tab loses them, though nothing that was saved before. A desktop browser asks before a reload or a close, but a phone may not.

**A member's dead mailbox stays unreported,** except in the server's log, since reporting it would show that they hadn't handed in. The warning that mail isn't going out rests only on the presser's receipt, so it also shows if just their mailbox is dead. Anyone who sees a reminder, including whoever runs the mail relay, learns that its member hadn't handed in.

**Removing an admin withdraws their waiting invitations, with two limits.** Anyone who has already joined stays, even as an admin. So does an invitation that was sent under an earlier release. So look through the Brigade screen afterward.

## Putting it online
Stet's pages are experimental, and `stet doc KNOWN.pages` lists their known bugs.

For a hosting service, run `stet release --verify --target x86_64-linux-gnu` and then `stet deploy docker`, which adds a Dockerfile and out/backup. Ship everything in out/, and give it these settings. `stet doc DEPLOY BACKUPS` has the rest.
- HOST=0.0.0.0 serves other machines, and PORT is 8080 by default. HOSTS lists the names that people call it by, separated by commas, such as notes.example.com or a router's nas.lan or nas.fritz.box. The server refuses any other, apart from an address or a local name such as localhost.
- STET_BEHIND_PROXY=https says that a proxy in front of it handles TLS. With no proxy, as on a local network, set it to `none`. Passwords and cookies then travel unencrypted.
- DATA is the folder that it saves in, which has to be on a disk that lasts. After the first start, set DATA_THERE=1, so that it won't start empty if that disk is missing. Back it up with `out/backup --from FOLDER --to NEW_FOLDER`, and never with cp.
- ADMIN_EMAIL and ADMIN_PASSWORD add an admin. Use an address that's yours, since its mail can reset the password. If no admin can sign in, a new address adds another.
- SMTP is the mail relay's HOST:PORT, and SMTP_LOGIN is user:password@HOST if it needs a login. MAIL_FROM is the sender's address, and SITE_URL is where a mail's links lead. A bounce or an automatic reply to a reminder shows who hadn't handed in, so don't send from a mailbox that a facilitator reads.

An earlier release may not be able to read this one's data, so take a backup before you upgrade.

## Changing it
NOTES.md has the program's rules, and AGENTS.md says where things are. To check a change, run `stet prove --thorough` and `stet test --thorough --scripts`.

The page uses Stet's look, data table, sortable list, icons, dialogs, tabs, menus, toasts, tooltips, relative time and MultiSelect. The timeline and its arcs are drawn here, since there's no part for them. An account uses a plain sortable list and not a board, because an event may be in several sequences at once, which a board doesn't allow. A finding is written in its topic and not in a dialog, which would cover the asks and be printed in place of the minutes. Topics fold by a button, and not by tree_view or `<details>`, since they hold forms, and have to print unfolded.
