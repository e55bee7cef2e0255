# Notes

## Open questions
- **Is three accounts the right minimum for closing?** The brief sets none. With one, the timeline is that person's account, and with two, each can subtract their own and read the other's. So a crew of two can't use the app. Even with three, a count such as "3 of 3" tells what each of them said, and people who pool their accounts can work out the rest.
- **How should a tie be settled?** The brief doesn't say. Statements with equal support are taken in an order that's drawn by lot at closing, and one that loses only by the lot is marked as a toss-up.
- **Should the crew see the logged times while they recall?** We assume not, since the times would steer them. A facilitator who was on the crew can still see them.
- **May the captain be a facilitator?** We allow it. A facilitator reads nobody else's account, but is trusted to copy the radio log honestly, to invite only real people, and to wait for the crew before closing.

## Rules that always hold
Who may see and do what:
- A **visitor** sees no debrief, and can't join without an invitation.
- A **member** sees every debrief that's been opened, and the timeline of each closed one. They give an account of a callout only if they were on its crew.
- A **facilitator** is a member who also prepares, opens and closes debriefs, invites members and records ranks.
- An **admin** is a facilitator who also gives out roles.

Accounts:
- Nobody but me sees my account, or whether I gave one. That includes facilitators and admins, before closing and after.
- Nobody but me changes my account, and I can change it only while the debrief is open.
- Once a debrief is open, no event is reworded or removed, and nobody is taken off the crew.

The timeline:
- There's no timeline until the debrief is closed, and after that neither of them ever changes.
- The timeline names no source.
- A statement's support is the number of accounts that make it. Rank and role add nothing, and nor does saying it twice.
- Statements are accepted from best supported to least. One is rejected only if it contradicts a chain of logged times and accepted statements that are at least as well supported, and it's shown beside that chain.
- The merged order satisfies every accepted statement.
- Memory never overrides the radio log.
