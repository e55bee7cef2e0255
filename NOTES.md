# Notes

## Open questions
None.

## Rules that always hold
Who may see and do what:
- A **visitor** sees no debrief, and can't join without an invitation.
- A **member** sees every debrief that's been opened, but no draft, and the timeline and agenda of each closed one. They give an account of a callout only if they were on its crew.
- A **facilitator** is a member who also prepares, opens and closes any debrief, records its findings and lessons, chooses and reminds its crew, and records ranks. A captain may be one.
- An **admin** is a facilitator who also gives out roles, invites people, withdraws invitations, and disables and enables members, including other admins. Only an admin decides who is in the brigade and who can sign in, or sets someone else's name.
- Nobody joins by an invitation whose last sender has since stopped being an admin, unless an earlier release sent it.

Accounts:
- Nobody but me is shown my account. That includes facilitators and admins, before closing and after. Others see how many accounts are in, but not whose, and nothing of one that isn't handed in. README.md gives the limits of that.
- Nobody but me changes my account, and I can change it only while the debrief is open.
- Once a debrief is open, no event is reworded or removed, and nobody is taken off the crew. Nobody is on a crew twice.
- While an account is in, no event is added, and only an admin adds crew.

The timeline:
- There's no timeline until the debrief is closed. It then has one, of its own events and log times. Its order, times, chains and verdicts never change, whether by an ask, a finding, a lesson or a later release.
- A debrief closes only on the log that its closer was shown, and with at least three accounts in.
- The timeline counts each account that was handed in for its debrief once, and no other. It names no source.
- A statement's support is the number of accounts that make it. Rank and role add nothing, and nor does saying it twice.
- Statements are accepted from best supported to least, and the merged order satisfies every accepted one. One is rejected only if it contradicts a chain of logged times and accepted statements that are at least as well supported, and it's shown beside the strongest such chain. A chain is as strong as its weakest link.
- Memory never overrides the radio log, and the log is never said to settle an order that it leaves open.

The agenda:
- Nobody but me is shown that I asked to talk about a topic. Everyone sees the count. README.md gives the limits of that.
- Nothing on the agenda depends on who gave which account.
- Every rejected statement is in exactly one topic.
- No ask, finding or lesson exists before closing.

Reminders:
- A reminder goes only to those of the crew who hadn't handed in when it was pressed. None goes without a press, and none changes an account.
- No debrief sends two reminders within 24 hours, even if two facilitators press at once or the server restarts. The hours run from press to press, so a mail that was held up can arrive just before the next.
- Nothing that a facilitator is shown or mailed about a reminder depends on whether anyone else has handed in, beyond the count.

## Other rules
Members:
- Members choose their own names, and two may have the same one. A facilitator who is choosing a crew sees each one's email address too.
- A member's rank is Firefighter until a facilitator records another.
- An invitation can't be withdrawn once it's accepted.
- Disabling an admin, or giving them a lower role, withdraws every waiting invitation that they were the last to send, even one that has expired or whose mail is still held. Whoever did that is told each invitee's name and address. Restoring the admin brings none back. Only inviting counts as sending, and not changing an invitee's role or their asking for another link.
- A disabled member can't be added to a crew. Someone who is disabled, or whose invitation is withdrawn, stays on any crew that they're on, and counts toward its size. The latter is shown as "Former member". A disabled member's asks, and any account that they handed in, still count.

Preparing a debrief:
- A debrief opens with at least two events and a crew of three. It can have up to 40 events, no two of which differ only in case or spacing. Its date can't be one that's still to come everywhere on Earth.
- Until it closes, a facilitator can correct its details, or discard it, which deletes its accounts. There's no deadline.

The radio log:
- A log time is a 24-hour time on the callout's date or one of the six days after it, with no time zone. If the clocks change during a callout, enter all its times by one of them. After an event is added, Day stays as it was chosen, until the facilitator leaves that screen.
- A time typed without seconds stands for its whole minute. One typed with seconds, even :00, is exact, and is shown with them. The log puts one event before another only if all of its time comes before all of the other's, and otherwise memory decides.
- A time that an earlier release saved on the minute is shown without seconds, and stands for the whole minute unless that release also closed the debrief.
- Until closing, facilitators see the times and can correct them, even if they were on the crew. Members see no time or gap until then.
- The log is sorted by when its times start, and those that start together stay as they're listed. Two neighbors that start more than 12 hours apart make a gap. Facilitators are warned of each, in the event list and at closing, with both events' days and times.
- A facilitator has to confirm each gap to close. A confirmation lapses if either time changes, or the callout's date does. One for a gap that has since gone does no harm.
- "Close this debrief?" gives the callout's date, and lists the log with days and times, or says that it's empty. It doesn't change while it's open. Closing is refused, with the reason, if the count of accounts, a log time or that date then differs, even if only by gaining :00. A change that's been undone stops nothing.

Giving an account:
- Each of the crew gets the events in an order of their own, so that the facilitator's doesn't steer them.
- An account is up to 12 sequences. It states that each event in a sequence came before every later one in that sequence, and nothing about events that share no sequence. So "A before B" and "B before C", in separate sequences, add no support to "A before C".
- An account is saved as it's made, but counts only while it's handed in. To hand it in, it must order at least two events and not contradict itself. To change it, its author takes it back.
- Before they hand in, a member's screen warns that others may work out what they said from the timeline. It promises only that nobody else is shown their account.
- A member's moves stay in view, marked "Not saved yet", until they're saved or refused. After an outage of any length they're saved within a minute of the connection returning, or of that member signing in again if their session has ended. They're refused if another screen has changed or handed in the account since they began, or the debrief has closed. The member is then told why, and is shown what's saved.
- Handing in waits for moves that are on their way. It's refused while an outage is holding them, or if another is made meanwhile, and then takes another press.

Sending a reminder:
- A reminder is for an open debrief. It mails each of the crew whose account isn't handed in, including one that's half made or was taken back, and including whoever pressed. The mail has the callout's title and date, and a link to their account, which needs them to sign in. Only facilitators see how long ago the last one was.
- It skips anyone who is disabled, or whose invitation is waiting or was withdrawn. The facilitator is told that it's on its way, and given the names of all such crew, even one who has handed in.
- A press is refused, with the reason, if every account is in, if it's too soon, or if the site can't send email. A refused press sends nothing, and doesn't start the 24 hours. One that reaches nobody isn't refused.
- Each press that succeeds also mails whoever pressed a receipt, with the callout's title and nothing of who or how many were reminded.
- A reminder or a receipt that's held up, or that the relay refuses, is tried about every ten minutes until it goes, even to someone who has handed in since. It has the title as it then stands. It's dropped if the debrief is no longer open, its recipient has been disabled, or there's been a later press. If the server or the connection fails just as the relay takes it, it may go again under the same id.
- While the last receipt has been held for ten minutes or more, every facilitator sees "Mail isn't going out. Tell an admin." on that debrief's overview, in place of "on its way".

Reading the timeline:
- Ties go by lot. The events are shuffled at closing, and statements with equal support are taken in that order.
- A rejected statement is marked "The radio log says otherwise" if the log alone contradicts it, "Outweighed" if it takes better supported statements to do so, and "Toss-up" if it takes one with equal support. It's "Outweighed" even if what outweighs it won a toss-up.
- Where nothing settles the order, the timeline says so, and gives the positions that an event could have. An event that nothing ties to another is listed as not placed.
- The crew's names aren't shown once a debrief has closed. Each of them can see, in private, which of their own statements were rejected.

Topics:
- The event that's named in the most rejected statements not yet grouped gets those as its topic, and that's repeated until none is left. A statement names its two events, and not its chain. A tie goes to the earliest in the merged order.
- A topic starts folded, showing its event, the events that it was recalled before and after, and any asks, finding and lessons. Unfolded, it has a card for each statement, which says how many accounts make it, how many say the opposite, and how many say neither. Picking an event shows just its statements, within their topics, which it unfolds.
- A topic is talked through just when it has a finding and no asks. With both, it's marked "Raised again". A closed debrief and its row in the list say "1 of 3 talked through", or "Nothing to talk through" if nothing was rejected.
- The agenda has the topics that aren't talked through first. Within each part it goes by most asks, then by the highest support of any of the topic's statements, then by the merged order.

The meeting:
- Only an event that has a topic can have an ask, a finding or a tied lesson. Before closing, each is refused in the same way, whatever the accounts say. A member needn't have been on the crew to ask.
- A topic has at most one finding, which every member sees. It has a note of up to 500 characters, which may be empty, and one outcome: "The timeline stands", "Still unsure", "We doubt the timeline" or "We doubt a log time".
- "We doubt the timeline" is refused if all of the topic's statements are marked "The radio log says otherwise", and "We doubt a log time" if none is. Either doubt puts a mark beside the topic's event in the merged order, for as long as that finding is there.
- Saving a finding clears the topic's asks even if it's unchanged. Removing it brings none back, and leaves any newer asks and the topic's lessons.
- Only the count of asks is compared with what the facilitator saw, so one member taking theirs back as another asks stops nothing. If a change reaches their screen while they're writing, their next press is stopped once. Nothing that they've typed is lost by a refusal, or when topics move, fold or are hidden by a pick.
- A facilitator can add and remove lessons. A new one may be tied to one topic of its debrief. It then shows with that topic, and names the topic's event in the list of lessons.
- The minutes have the timeline, every topic unfolded in the agenda's order with its count of asks, the findings and the lessons. They're the same whoever prints, whatever they've picked, folded, asked or typed.
