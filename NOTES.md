# Notes

## Open questions
None.

## Rules that always hold
Who may see and do what:
- A **visitor** sees no debrief, and can't join without an invitation.
- A **member** sees every debrief that's been opened, and the timeline and agenda of each closed one. They give an account of a callout only if they were on its crew.
- A **facilitator** is a member who also prepares, opens and closes debriefs, records their findings and lessons, chooses and reminds their crews, and records ranks.
- An **admin** is a facilitator who also gives out roles, invites people, withdraws invitations, and disables and enables members. Only an admin decides who is in the brigade and who can sign in.
- Nobody joins by an invitation whose last sender has since stopped being an admin, unless an earlier release sent it.

Accounts:
- Nobody but me is shown my account. That includes facilitators and admins, before closing and after. Others see how many accounts are in, but not whose, and nothing of one that isn't handed in. The rules under “What can still be worked out” give the limits of that.
- Nobody but me changes my account, and I can change it only while the debrief is open.
- Once a debrief is open, no event is reworded or removed, and nobody is taken off the crew.
- No event is added while an account is in, since what the timeline said of it could be traced to those who handed in later.
- While an account is in, only an admin adds crew.

The timeline:
- There's no timeline until the debrief is closed. It then has one, of its own events and log times, and neither of them ever changes.
- A debrief closes only on the log that its closer was shown.
- The timeline counts each account that was handed in for its debrief once, and no other. Nobody is on a crew twice.
- The timeline names no source.
- A statement's support is the number of accounts that make it. Rank and role add nothing, and nor does saying it twice.
- Statements are accepted from best supported to least. One is rejected only if it contradicts a chain of logged times and accepted statements that are at least as well supported, and it's shown beside the strongest such chain. A chain is as strong as its weakest link.
- The merged order satisfies every accepted statement.
- Memory never overrides the radio log, and the log is never said to settle an order that it leaves open.
- A debrief that has already closed keeps its order, times, chains and verdicts, whatever a later release changes.

The agenda:
- Nobody but me is shown that I asked to talk about a topic. That includes facilitators and admins. Everyone sees the count. README.md gives the limits of that secrecy.
- Nothing on the agenda depends on who gave which account.
- Every rejected statement is in exactly one topic.
- No ask, finding or lesson changes a timeline's order, times, chains or verdicts, and none exists before closing.

Reminders:
- A reminder goes only to those of the crew who hadn't handed in when it was pressed, and none goes without a press.
- No debrief sends two reminders within 24 hours, even if two facilitators press at once or the server restarts. The hours run from press to press.
- A reminder changes no account.
- Nothing that a facilitator is shown or mailed about a reminder depends on whether anyone else has handed in, beyond the count.

## Other rules
Topics:
- The event that's named in the most rejected statements not yet grouped gets those as its topic, and that's repeated until none is left. A statement names its two events, and not its chain. A tie goes to the earliest in the merged order. Debriefs that an earlier release closed have topics too.
- Only an event that has a topic can have an ask, a finding or a tied lesson. Before closing, each is refused in the same way, whatever the accounts say.
- A topic starts folded, showing its event, the events that it was recalled before and after, and any asks, finding and lessons. Unfolded, it has a card for each statement.
- A card says how many accounts make its statement, how many say the opposite, and how many say neither.
- Picking an event shows just its statements, within their topics, which it unfolds.

Asks and findings:
- Any member, on the crew or not, may ask to talk about a topic, and take that back. Each counts once per topic, whatever their rank, and even if they're later disabled.
- A facilitator records, changes or removes one finding per topic, which every member sees. It has a note of up to 500 characters, which may be empty, and one outcome: "The timeline stands", "Still unsure", "We doubt the timeline" or "We doubt a log time".
- "We doubt the timeline" is refused if all of the topic's statements are marked "The radio log says otherwise", and "We doubt a log time" if none is. Either doubt puts a mark beside the topic's event in the merged order, for as long as that finding is there.
- Saving a finding, even unchanged, clears the topic's asks. Removing it brings none back, and leaves any newer asks and the topic's lessons.
- Saving or removing a finding is refused if the finding, or the topic's count of asks, differs from what the facilitator was shown. Only the count is compared, so one member taking theirs back as another asks stops nothing. If a change reaches their screen while they're writing, their next press is stopped once.
- Nothing that a facilitator has typed is lost by a refusal, or when topics move, fold or are hidden by a pick.
- A topic is talked through just when it has a finding and no asks. With both, it's marked "Raised again".
- The agenda has the topics that aren't talked through first. Within each part it goes by most asks, then by the highest support of any of the topic's statements, then by the merged order.
- A closed debrief and its row in the list say "1 of 3 talked through", or "Nothing to talk through" if nothing was rejected.
- Printing a closed debrief's timeline gives the minutes: the timeline, every topic unfolded in the agenda's order with its count of asks, the findings and the lessons. They're the same whoever prints, whatever they've picked, folded, asked or typed.

Sending a reminder:
- A facilitator can send one for an open debrief. It mails each of the crew whose account isn't handed in, including one that's half made or was taken back, and including whoever pressed. The mail has the callout's title and date, and a link to their account, which needs them to sign in.
- It skips anyone who is disabled, or whose invitation is waiting or was withdrawn. The facilitator is told that it's on its way, and given the names of all such crew, even one who has handed in, since leaving them out would show that they had. Someone whose invitation was withdrawn is "Former member", as in the crew's list.
- A press is refused, with the reason, if every account is in, if the last was less than 24 hours ago, or if the site can't send email. A refused press sends nothing, and doesn't start the 24 hours. One that reaches nobody isn't refused, since that would show whose accounts are in.
- Facilitators see how long ago the last one was. Members don't.
- Mail that's held up, or that the relay refuses, is tried until it goes, even to someone who has handed in since. It's dropped if the debrief is no longer open or the member has been disabled, or if a later reminder has taken its place, so that two don't go together.
- Each press that succeeds also mails whoever pressed a receipt, with the callout's title and nothing of who or how many were reminded. It's held, replaced and dropped as a reminder is. One of the crew who presses before handing in gets both.
- While a receipt has been held for ten minutes or more, every facilitator sees "Mail isn't going out. Tell an admin." on that debrief's overview, in place of "on its way". Only the receipt decides that. So it ends when the receipt goes or is dropped, and a later press starts the ten minutes again. Held mail is tried about every ten minutes, so the warning can outlast the fault by that long.
- If the server or the connection fails just as the relay takes a mail, that mail may go again. The copy has the same id, so most mailboxes hide it.

What can still be worked out:
- A captain may facilitate. A facilitator chooses the crew, copies the radio log and picks when to close. So one who is on the crew with an ally before any account is in, or has two allies on it, can close with one other account in, and read that from the timeline. A closed debrief lists no crew, so little of that shows afterward.
- Three accounts are enough to close, so a crew of two can't use the app. Each of three can subtract their own, and two who disagree throughout can then be read off, though without names. A statement that every account makes tells what each of them said, and an event that only one person could have seen points to them.
- The count of accounts is shown as it changes. Someone who sees a member put their phone down as it moves can tell that they've handed in or taken back, though not what they said.
- Members see no log time until closing, since the times would steer them. A facilitator who was on the crew does see them.
- The server's log says who handed in or took back an account, and when, as it does for every change. It doesn't have what they said.
- Getting a reminder shows that your account wasn't in, to anyone who sees your mail. That includes whoever runs the mail relay, and whoever reads the bounces and replies that go to the sender's address.

The rest:
- Any facilitator can run any debrief. Members don't see drafts.
- A debrief opens with at least two events and a crew of three. It can have up to 40 events, no two of which differ only in case or spacing. Its date can't be one that's still to come everywhere on Earth.
- While it's open, a facilitator can correct the log times and the callout's details, and can add crew whenever no account is in. Accounts that are already in stay in. To add a forgotten event, everyone who has handed in has to take theirs back first.
- A debrief that hasn't closed can be discarded, which deletes its accounts. There's no deadline.
- A log time is a 24-hour time on the callout's date or one of the six days after it, with no time zone. If the clocks change during a callout, enter all its times by one of them.
- A time typed without seconds stands for its whole minute. One typed with seconds, even :00, is exact, and is shown with them. The log puts one event before another only if all of its time comes before all of the other's, and otherwise memory decides.
- Earlier releases didn't record whether :00 was typed. A time that they saved on the minute is shown without seconds, and stands for the whole minute unless they also closed the debrief.
- With the log times sorted by when they start, two neighbors that start more than 12 hours apart make a gap. Facilitators are warned of each, in the event list and at closing, with both events' days and times. Where several times start together, the gap names the last listed of the earlier ones, and the first listed of the later. Members see none of this.
- "Close this debrief?" gives the callout's date, and lists every logged event, earliest first, with its day and time, or says that there are none. It doesn't change while it's open. Closing is refused, with the reason, if a log time or that date then differs, even if only by gaining :00. A change that's been undone stops nothing.
- A debrief closes only once the facilitator has confirmed each gap as it then stands. A confirmation lapses if either time changes, or the callout's date does. One for a gap that has since gone does no harm.
- After an event is added, Day stays as it was chosen, until the facilitator leaves that screen.
- Each of the crew gets the events in an order of their own, so that the facilitator's doesn't steer them.
- An account is up to 12 sequences. It states that each event in a sequence came before every later one in that sequence, and nothing about events that share no sequence. So "A before B" and "B before C", in separate sequences, add no support to "A before C".
- Before they hand in, a member's screen warns that others may work out what they said from the timeline. It promises only that nobody else is shown their account.
- An account is saved as it's made, but counts only while it's handed in. To hand it in, it must order at least two events and not contradict itself. To change it, its author takes it back.
- A member's moves stay in view, marked "Not saved yet", until they're saved or refused. After an outage of any length they're saved within a minute of the connection returning, or of that member signing in again if their session has ended. README.md says what loses them.
- Such moves are refused if another screen has changed or handed in the account since they began, or the debrief has closed. The member is told why, and is shown what's saved.
- Handing in waits for moves that are on their way. It's refused while an outage is holding them, or if another is made meanwhile, and then takes another press.
- An account that's been handed in still counts if its author is then disabled. A disabled member can't be added to a crew. Someone who is disabled, or whose invitation is withdrawn, stays on any crew that they're on, and counts toward its size. So a debrief can open with fewer than three who are able to give an account.
- Ties go by lot. The events are shuffled at closing, and statements with equal support are taken in that order.
- A rejected statement is marked "The radio log says otherwise" if the log alone contradicts it, "Outweighed" if it takes better supported statements to do so, and "Toss-up" if it takes one with equal support. It's "Outweighed" even if what outweighs it won a toss-up.
- Where nothing settles the order, the timeline says so, and gives the positions that an event could have. An event that nothing ties to another is listed as not placed.
- The crew's names aren't shown once a debrief has closed. Each of them can see, in private, which of their own statements were rejected.
- Lessons can be added and removed only after closing. A new one may be tied to one topic of its debrief. It then shows with that topic, and names the topic's event in the list of lessons. Those from an earlier release stay untied.
- Disabling an admin, or giving them a lower role, withdraws every waiting invitation that they were the last to send, even one that has expired or whose mail is still held. Whoever did that is told each invitee's name and address. Restoring the admin brings none back. Only inviting counts as sending, and not changing an invitee's role or their asking for another link.
- People whom a facilitator invited, disabled or enabled under an earlier release stay as they are, and such an invitation that's still waiting can be accepted.
- Members choose their own names, and two may have the same one. A facilitator who is choosing a crew sees each one's email address too.
- A member's rank is Firefighter until a facilitator records another.
