# Brigade Debrief Timeline

Volunteer firefighters record separate memories of a callout, and this merges them into one timeline that shows where they conflict.

1. A facilitator lists the events, enters the times that the radio log has, and chooses the crew.
2. Each of the crew privately puts the events that they saw in order, and hands that in. Once in 24 hours, a facilitator can mail a reminder to those who haven't, without learning who they are.
3. At closing, their statements are accepted from best supported to least. The brigade gets one timeline, with each rejected statement beside the chain that it contradicts.
4. The rejected statements are grouped into topics, which make the meeting's agenda. Any member can privately ask to talk about one. A facilitator records a finding for each and notes the lessons, and printing gives the minutes.

The app can't know which day a log time belongs to. It warns facilitators wherever two neighboring times start more than 12 hours apart, and has them confirm that before closing. A smaller slip gets no warning, and nor does a wrong day that leaves no such gap, so read the times that the last question lists.

Whoever sends a reminder is mailed a receipt. If that's been held for ten minutes, the debrief tells every facilitator that mail isn't going out. Only the receipt decides that. So a member's dead mailbox stays unreported, since reporting it would show that they hadn't handed in, and only the server's log has the failure. If the presser's own mailbox is dead, the warning shows though the crew's mail has gone.

A member who loses their signal can go on placing events. The moves are marked "Not saved yet", and are saved once the connection is back. Until then they're only in that page's memory. So reloading or closing it, signing out, or a phone discarding the tab loses every move since the mark appeared, though nothing that was saved before. A desktop browser asks before a reload or a close, but a phone may not. Going to another of the app's screens loses none.

NOTES.md has the rules, and any question that's still open.

## Starting it
    ADMIN_EMAIL=you@example.com ADMIN_PASSWORD=choose-a-long-one stet run --watch

Open http://127.0.0.1:8081, sign in, and invite people from the Brigade screen. `stet run` prints invitations, reminders and receipts in place of mailing them, and needs Node 22.15 or later. "How it works" shows a finished example. The server also starts with no settings, but nobody can join by themselves, so it takes an admin to get in. Any admin can demote or disable the others.

To check it, run `stet prove --thorough` and `stet test --thorough --scripts`.

## What's proved
The proofs cover what the server saves and replies, and how a timeline is worked out. What the page draws, and sending mail, are only tested. The proofs trust Stet's store, and its sign-in to say who is calling, and they say nothing of a call that crashes.

Of every new timeline (src/fairness.stet), but not one that an earlier release made:
- It has its debrief's events and log times. Its order has each event once, satisfies every accepted statement, and never goes against the log. A time with no seconds counts as its whole minute, and the log says nothing of two times that overlap.
- It counts each account that was handed in for that debrief exactly once, and no other, and there are at least three. Every statement in them is accepted or rejected, and its support is the number of them that make it.
- The order goes against every rejected statement. Each comes with a chain that contradicts it, made of logged times and of accepted statements that have at least as much support. It's the strongest such chain, where a chain is as strong as its weakest link.

Of closing (src/closing.stet):
- A facilitator can close a debrief exactly when it's open, at least three accounts are in, that's the number they saw, the log that they say they saw is the one that it has, and they've confirmed each gap in that log.
- The log that they say they saw has the closed debrief's date, each of its log times and no other (share/radio_log.stet). That the question lists that log, and sends back what it listed, is only tested.
- A gap is found exactly where two neighboring log times start more than 12 hours apart (share/log_gaps.stet).
- The lot that settles ties is given an id that's made at closing, which Stet says can't be guessed. That the lot is even, and that ties go by it, are only tested.
- For the same lot, the timeline is the same whoever closes, whatever anyone's rank or name is, and whichever of the crew gave which account. That doesn't stop someone from working out a source from the counts and what else they know (NOTES.md).

Of the verdicts on those timelines (share/story.stet):
- A rejected statement gets "The radio log says otherwise" if the log has its two events the other way round. Otherwise it's "Outweighed" if a chain of logged times and better supported accepted statements contradicts it, and a "Toss-up" if none does.
- A step from one event to the next is "by the radio log" exactly when all of the first time comes before all of the second. That each step is shown between the right two events is only tested.

Of the agenda (share/topics.stet, share/agenda.stet and src/meeting.stet):
- Every rejected statement is in exactly one topic, and names that topic's event. Which events get topics is only tested.
- The agenda that a member is sent has each topic once, with its saved finding, its count of asks, and whether they asked. Topics that aren't talked through come first, and then it goes by asks, support and the merged order. Working out a topic's support and position is only tested.
- Any member can ask about a topic of a closed debrief, or take that back. They count once.
- A facilitator can save or remove a topic's finding exactly when its finding and its count of asks are still the ones that they say they saw. To be saved, the outcome also has to suit the topic. Which outcomes do is only tested.
- Saving a finding clears that topic's asks, and no other's. Removing one changes nothing else.

Of a reminder (src/reminding.stet):
- On a site that can send email, a facilitator's press succeeds exactly when the debrief is open, one of its crew hasn't handed in, and its last reminder, if any, was pressed at least 24 hours ago. The hours run from press to press, so a mail that was held up can arrive just before the next.
- Only a press picks people to remind, and it picks only those of the crew who hadn't handed in. That it misses none of them, that the mail goes to them and to nobody else, and who counts as out of reach are only tested.
- A press changes no account or debrief. One that's refused changes nothing, and picks nobody.
- A press that succeeds queues one receipt, for whoever pressed, and nothing else queues any. The server says that mail is stuck exactly when that receipt has been on record as held for ten minutes. That the record goes just when the receipt is sent or dropped is only tested.

Of replies (src/privacy.stet):
- No reply or refusal depends on what other people's accounts say, whose they are, or whether there are any that aren't handed in. All that shows is how many are in, and the timeline once it's made. That holds for a facilitator or an admin too, on the crew or not. But the timeline itself can give an account away, as when a facilitator and an ally hand in two of its three (NOTES.md).
- No reply or refusal depends on who else has asked for a topic. All that shows is how many have.
- Both are proved for every call about a debrief, including a reminder and whom it names as out of reach. They aren't proved for listing the members, inviting, signing in or passwords, and say nothing of timing, of mail or of the server's log.
- src/privacy.tests asks the server for its routes, and fails if one has neither such a proof nor an exemption that's stated there. It can't tell whether an exemption is true, or whether a proof tries every argument, so read any new one.
- In all of the code, what a saved account says is read only for its author, or by closing. Nobody else's call can check a guess against it, and only src/closing.stet closes a debrief.

Of who is in the brigade (src/main.stet):
- Nobody but an admin gets the permission that it takes to invite, remove, disable or enable someone, or to give a role. That nobody joins without an invitation is only tested.
- That an admin's waiting invitations go when they stop being one isn't proved. It's tested against a model, and the server checks on every change that each waiting invitation's last sender is still an admin.

Of every change that's saved (src/state.stet):
- Only its author changes an account, and only if they're on the crew and the debrief is open. Discarding a debrief deletes its accounts.
- Only a facilitator or an admin changes a debrief, a rank, a finding or a lesson, and only an admin sets someone else's name. Lessons wait for closing.
- Only its member makes an ask or takes it back, though a facilitator can clear all the asks of a topic that has a finding. An ask, a finding or a tied lesson is about a topic of a closed debrief.
- While a debrief is open, it loses no crew, and no event is reworded or removed. While an account is in, no event is added, and only an admin adds crew. Nobody is on a crew twice, and no two of its events share an id.
- A debrief has a timeline exactly when it's closed. Closing changes nothing else about it, and after that neither of them changes.
- Only a facilitator or an admin records a reminder, for an open debrief, and at least 24 hours after its last by the server's clock. That time is kept unless the debrief is discarded. Its receipt is recorded as held in the same change, and no signed-in person's call clears that, except by discarding the debrief.

The server also checks those six rules on every change. Before a new release starts, it checks the saved crews, event ids and accounts' authors, and that each closed debrief has a timeline.

Of a member's own account (src/recalling.stet):
- What they arrange is what's saved and shown back, and what's handed in is what they were looking at. A save replaces only a version that their screen says it has shown. The events that they're given have no times.
- An account is handed in only if it has a sequence of at least two events.
- While the debrief is open, any of the crew can save their account until they hand it in, and can take it back. It has to use only the debrief's events, and to be handed in it mustn't contradict itself. Those two checks are only tested.

## What's only tested
- That the calls with no privacy proof leak no account or ask, and that a member can't learn the log's times before closing. Those tests play a scene with and without the secret, and compare the replies of every route.
- That visitors and members are kept from what isn't for them. The functions that hide a draft from a member are proved, but not that every call uses them.
- Reading and saving typed times, finding a repeated event, the limits on a debrief, and what it takes to open one.
- An event's number and range of positions, how many accounts each step rests on, a card's three counts, and finding that an account contradicts itself. share/slow_model.tests compares those, the merge, the verdicts and the topics with a search of every order of five events.
- All that the page draws, including that it shows the order, the verdicts, the agenda and the gaps that it's given, that typing outlasts a refusal or a move, and that the minutes are the same for everyone.
- That a member's moves outlast an outage, are marked until they're saved, and reach no other account.
- The count of topics that are talked through.
- What a reminder and a receipt say, where the link leads, that a press is refused if the site can't send email, when a held mail goes or is dropped, and that a member's dead mailbox doesn't delay a receipt. Those tests use a simulated relay, and the built server's log.
- That a debrief from an earlier release reads as it did if it had closed, with topics and with its lessons untied, and goes by whole minutes if it hadn't.
- Races, lost replies, outages, crashes, and a debrief of the largest size.

## Who is trusted
An admin is trusted, and so should be outside the chain of command. One who invites made-up members can read an account from the timeline. The same goes for whoever runs the server, since its data folder has the accounts, and its log says who handed one in. Whoever runs the mail relay, or reads the sender's mailbox, can learn who was reminded, and so who had handed in.

When an admin is disabled or given a lower role, the waiting invitations that they were the last to send are withdrawn. That has two limits. Anyone who has already joined stays, even as an admin. So does an invitation that was sent under an earlier release, which didn't record its sender. So look through the Brigade screen afterward.

Once an account is in, it takes an admin to add crew. But no rule can stop allies who are already on the crew. Two of them can hand in next to nothing, have the debrief closed with one other account in, and read that from the timeline. So a member is warned, before handing in, that others may work out what they said. NOTES.md says what else a facilitator or a member can still work out.

## How secret an ask is
Nobody else is shown who asked, not even an admin, and the minutes don't say. But:
- The count is shown as it changes. Someone who sees you tap your phone as it moves, or knows that only you were signed in, can tell that it was you. Asking before the meeting is safer than asking in it.
- A count can be subtracted. People who tell each other what they asked learn how many of the rest did, and if everyone has asked, the count says so. An admin who disables the others can tell whose ask moves it.
- People may guess from the topic, if only one member could have seen its event.
- Your own screen shows your asks. That includes a facilitator's on a projector, and anyone's that's left signed in.
- Whoever runs the server can find out. Its data folder has who asked for which topic, and it and its backups may still have asks that were cleared or taken back. Its log says who asked or took back an ask, when and in which debrief, though not for which topic.

## Finding your way
- share/ has the merge, in plain functions. Read events, recollection, precedence, timeline, story, topics and agenda, in that order.
- src/ is the server. state.stet has the data and its rules, and access.stet says who may see and do what. fairness.stet and privacy.stet are only for proofs.
- site/ is the page, which starts in site/src/app.stet.

The page uses Stet's look, data table, sortable list, icons, dialogs, tabs, menus, toasts, tooltips, relative time and MultiSelect. The timeline and its arcs are drawn here, since there's no part for them. An account uses a plain sortable list and not a board, because an event may be in several sequences at once, which a board doesn't allow. A finding is written in its topic and not in a dialog, which would cover the asks and be printed in place of the minutes. Topics fold by a button, and not by tree_view or `<details>`, since they hold forms, and have to print unfolded.

## Putting it online
Stet's pages are experimental, and `stet doc KNOWN.pages` lists their known bugs.

For a hosting service, run `stet release --verify --target x86_64-linux-gnu` and then `stet deploy docker`, which adds a Dockerfile and out/backup. Ship everything in out/, and give it these settings. `stet doc DEPLOY BACKUPS` has the rest.
- HOST=0.0.0.0 serves other machines, and PORT is 8080 by default. HOSTS lists the names that people call it by, separated by commas, such as notes.example.com or a router's nas.lan or nas.fritz.box. The server refuses any other, apart from an address or a local name such as localhost.
- STET_BEHIND_PROXY=https says that a proxy in front of it handles TLS. With no proxy, as on a local network, set it to `none`. Passwords and cookies then travel unencrypted.
- DATA is the folder that it saves in, which has to be on a disk that lasts. After the first start, set DATA_THERE=1, so that it won't start empty if that disk is missing. Back it up with `out/backup --from FOLDER --to NEW_FOLDER`, and never with cp.
- ADMIN_EMAIL and ADMIN_PASSWORD add an admin. Use an address that's yours, since its mail can reset the password. If no admin can sign in, a new address adds another.
- SMTP is the mail relay's HOST:PORT, and SMTP_LOGIN is user:password@HOST if it needs a login. MAIL_FROM is the sender's address, and SITE_URL is where a mail's links lead. A bounce or an automatic reply to a reminder shows who hadn't handed in, so don't send from a mailbox that a facilitator reads.

An earlier release may not be able to read this one's data, so take a backup before you upgrade.
