# Brigade Debrief Timeline

Volunteer firefighters record separate memories of a callout, and this merges them into one timeline that shows where they conflict.

1. A facilitator lists the events, enters the times that the radio log has, and chooses the crew.
2. Each of the crew privately puts the events that they saw in order, and hands that in.
3. At closing, their statements are accepted from best supported to least. The brigade gets one timeline, with each rejected statement beside the chain that it contradicts, and notes its lessons.

NOTES.md has the rules, and the questions that the brief left open.

## Starting it
    ADMIN_EMAIL=you@example.com ADMIN_PASSWORD=choose-a-long-one stet run --watch

Open http://127.0.0.1:8081, sign in, and invite people from the Brigade screen. `stet run` prints the invitations in place of mailing them, and needs Node 22.15 or later. "How it works" shows a finished example. The server also starts with no settings, but nobody can join by themselves, so it takes an admin to get in. Any admin can demote or disable the others.

To check it, run `stet prove --thorough` and `stet test --thorough --scripts`.

## What's proved
Of the merge (share/timeline.stet), for any events and accounts:
- The order has each event once, satisfies every accepted statement, and never puts a later logged time before an earlier one.
- Every statement that anyone made is accepted or rejected, and its support is the number of accounts that make it.
- A rejected statement is one that the order breaks. It comes with an unbroken chain against it, of logged times and of accepted statements that have at least as much support.
- Changing anyone's rank makes no difference to the timeline (src/closing.stet).

Of every mutation (src/state.stet):
- Only its author changes an account, and only if they're on the crew and the debrief is open. Discarding a debrief may delete its accounts.
- Only a facilitator or an admin changes a debrief. While it's open, it loses no crew, and no event is reworded or removed.
- A timeline is made only at closing, from at least the minimum number of accounts. After that, neither it nor its debrief changes.

The compiler checks that only two functions look inside a saved account. One reads the caller's own, and the other is used only for closing.

These are about calls that finish, and don't show that a proper request succeeds.

## What's only tested
- That closing gives the merge the right accounts, that the minimum is three, and that ties go by lot.
- That no reply tells what someone else's account says, whose it is, or, to a member before closing, what the log says. Those tests play a scene with and without the secret, and compare the replies.
- Reading typed times, and refusing an account that contradicts itself.
- All that the page shows, including which statements it calls toss-ups, and an event's range of positions.
- Races, lost replies, crashes, and a debrief of the largest size.

Accounts are private from other users, but not from whoever runs the server. Its data folder has them, and its log says who handed one in. So have someone outside the chain of command run it.

## Finding your way
- share/ has the merge, in plain functions. Read events, recollection, precedence, timeline and story, in that order.
- src/ is the server. state.stet has the data and its rules, and access.stet says who may see and do what.
- site/ is the page, which starts in site/src/app.stet.

The page uses Stet's look, data table, sortable list, icons, dialogs, tabs, menus, toasts, tooltips and MultiSelect. The timeline and its arcs are drawn here, since there's no part for them. An account uses a plain sortable list and not a board, because an event may be in several sequences at once, which a board doesn't allow.

## Putting it online
Stet's pages are experimental, and `stet doc KNOWN.pages` lists their known bugs.

For a hosting service, run `stet release --verify --target x86_64-linux-gnu` and then `stet deploy docker`, which adds a Dockerfile and out/backup. Ship everything in out/, and give it these settings. `stet doc DEPLOY BACKUPS` has the rest.
- HOST=0.0.0.0 serves other machines, and PORT is 8080 by default. HOSTS lists the names that people call it by, separated by commas, such as notes.example.com or a router's nas.lan or nas.fritz.box. The server refuses any other, apart from an address or a local name such as localhost.
- STET_BEHIND_PROXY=https says that a proxy in front of it handles TLS. With no proxy, as on a local network, set it to `none`. Passwords and cookies then travel unencrypted.
- DATA is the folder that it saves in, which has to be on a disk that lasts. After the first start, set DATA_THERE=1, so that it won't start empty if that disk is missing. Back it up with `out/backup --from FOLDER --to NEW_FOLDER`, and never with cp.
- ADMIN_EMAIL and ADMIN_PASSWORD add an admin. Use an address that's yours, since its mail can reset the password. If no admin can sign in, a new address adds another.
- SMTP is the mail relay's HOST:PORT, and SMTP_LOGIN is user:password@HOST if it needs a login. MAIL_FROM is the sender's address, and SITE_URL is where a mail's links lead.
