# The Mending Phone Tree

A tramping club's notice board for urgent news. A leader posts that a trip has changed. Members
acknowledge it on the page, and those who offer to help are each given up to three people to phone.
If someone doesn't pick up, or a caller hands their calls back or goes quiet, the calls pass to
another volunteer. The leader sees who is still unreached, every reply, and who told whom.

NOTES.md has the club's rules, and the questions that the brief left open.

## Starting it

    ADMIN_EMAIL=you@example.com ADMIN_PASSWORD=a-long-password stet run --watch

Sign in at http://127.0.0.1:8081, and add or paste the members under Roll. Those with an email
address are invited, and `stet run` prints their mail. The rest get the news by phone. Only an admin
makes someone a leader, and admins can demote or remove each other.

`stet test` runs the tests, and `stet prove` the proofs. They need Node 22.15 or later, and Chromium.

## What's proved
These hold for every change that the server can make, assuming that Stet's store works as it says:
- Nobody is given more than three calls, and only an informed volunteer has any.
- Nobody is on a list for news that they've heard, or for a notice that's closed.
- Only you can acknowledge for yourself or offer your help. You only count as phoned on the word of
  someone who has acknowledged the news, and who is a leader or was given your call.
- Only a leader posts or closes a notice, its words never change, and nobody is dropped from it.

Nobody can be on two lists, since the calls are saved under the person who is to be phoned.

These are proved of `mend`, which shares out the calls as part of every change. A volunteer is *free*
for someone if they have fewer than three calls, and haven't just tried that person.
- A call goes to the free volunteer with the fewest outstanding, except that the caller who last got
  no answer from that person is passed over whenever another is free.
- Nobody who can be phoned is left waiting while a volunteer is free to ring them.
- A call that's still needed stays with its caller until they stop or have tried it.

A saved number or reply can only be read through two functions. It's proved that they show a number
only to its owner, their current caller and the leaders, and a reply only to its owner and the
leaders. That each screen asks as the right person is only tested.

## What's only tested
- That each button records what it says, such as an acknowledgement, a missed call or a hand-back.
  The proofs above start from what has been recorded.
- The 15-minute and 20-minute timers, and the order in which people are phoned.
- Who may see a notice or an email address, and that the leaders' screens refuse a member.
- The mail, and everything on the page, including its counts, lists and tree.
- People acting at once, lost replies, restarts, and a club of 500 on the built server.

## Finding your way
- src/state.stet has the saved data, src/rules.stet its rules, and src/access.stet who may do what.
- src/mending.stet shares out the calls, with call_queue.stet and callers.stet. Their claims are in
  the terms of src/mending_spec.stet.
- site/src/app.stet is where the page starts. share/limits.stet has the two waiting times.

The page uses Stet's look, data table, tree view, dialogs, menus, toasts and MultiSelect. It leaves
out tabs, since a leader needs the unreached, the callers and the replies in sight together.

## Putting it online
Stet's pages are experimental, and `stet doc KNOWN.pages` lists their known bugs.

For a hosting service, run `stet release --verify --target x86_64-linux-gnu` and then `stet deploy docker`, which adds a Dockerfile and out/backup. Ship everything in out/, and give it these settings. `stet doc DEPLOY BACKUPS` has the rest.
- HOST=0.0.0.0 serves other machines, and PORT is 8080 by default. HOSTS lists the names that people call it by, separated by commas, such as notes.example.com or a router's nas.lan or nas.fritz.box. The server refuses any other, apart from an address or a local name such as localhost.
- STET_BEHIND_PROXY=https says that a proxy in front of it handles TLS. With no proxy, as on a local network, set it to `none`. Passwords and cookies then travel unencrypted.
- DATA is the folder that it saves in, which has to be on a disk that lasts. After the first start, set DATA_THERE=1, so that it won't start empty if that disk is missing. Back it up with `out/backup --from FOLDER --to NEW_FOLDER`, and never with cp.
- ADMIN_EMAIL and ADMIN_PASSWORD add an admin. Use an address that's yours, since its mail can reset the password. If no admin can sign in, a new address adds another.
- SMTP is the mail relay's HOST:PORT, and SMTP_LOGIN is user:password@HOST if it needs a login. MAIL_FROM is the sender's address, and SITE_URL is where a mail's links lead.
