# The Mending Phone Tree

A tramping club's notice board for urgent news. A leader posts that a trip has changed. Members
acknowledge it on the page, and those who offer to help are each given up to three people to phone.
If someone doesn't pick up, or a caller hands their calls back or goes quiet, the calls pass to
another volunteer. The leader sees who is still unreached, every reply, and who told whom.

One call can record a whole household: the caller ticks the others at that number whom they spoke
to. A leader can tick any of them, and a member those whose call they've been given.

Calls only go to volunteers who are there. One who has nobody to call, and hasn't checked in for
10 minutes, stands by until they press "I'm ready", and is emailed when someone is waiting. The
leader is emailed when the calls stop, when the deadline is missed, and when everyone has heard.

When a leader types in a list of people, the person whose whole name it is comes first, then the
names that begin with the text, and then the other matches, each group in order of name. Capitals,
and spaces at either end, make no difference. Enter picks the first, so check the pick if you typed
only part of a name. If the whole name is that of someone who is already picked, is already on the
notice or has left, Enter picks nobody, and the list says why.

NOTES.md has the club's rules.

The app can't know which number a caller dialled. So "Wrong number" only stops the calls if the
number hasn't changed since that caller was last given the call, and otherwise counts as "No answer".
If they did ring the new number and it's wrong too, it's rung once more before the calls stop. And
someone who reports the old number after they've been given the call again stops the calls to the
new one, as does a leader who was never given the call. Edits that were made before the app began to
count them aren't known.

A mail can arrive twice, with the same Message-ID, if the server or the connection fails just as the
relay takes it. If the app can't tell whether "Everyone has heard" went, it assumes so, and corrects
it if need be.

## Starting it

    ADMIN_EMAIL=you@example.com ADMIN_PASSWORD=a-long-password stet run --watch

Sign in at http://127.0.0.1:8081, and add or paste the members under Roll. Those with an email
address are invited, and `stet run` prints their mail. The rest get the news by phone. Only an admin
makes someone a leader, and admins can demote or remove each other.

`stet test` runs the tests, and `stet prove` the proofs. They need Node 22.15 or later, and Chromium.

## What's proved
The proofs assume that Stet's store and sign-in work as they say, and cover requests that finish.
Apart from two about the list of people, they stop at what the server saves and sends. So it's only
tested that the page shows that rightly, and sends what the user chose, such as who a notice is for
and who was ticked. "You" means whoever signs in as you, and a leader chooses the address that your
invitation goes to.

**Of every change that the server can make,** including any that's added later:
- Nobody is given more than three calls, and only an informed volunteer has any.
- Nobody whose list was empty is given a call unless they checked in less than 10 minutes ago. Only
  you can check in, and once you're noted as having been asked to make a call, that stays until
  you do.
- Nobody is on a list for news that they've heard, or for a notice that's closed.
- No button picks who gets a call, or notes that one was given. Only `mend` does, as below.
- Only you can acknowledge for yourself, which is final, or offer your help. Your offer ends only if
  you hand your calls back or your time has run out, and then on every open notice. No other person
  can restart your time while it's running and you still have calls.
- When a start of the server is saved, every offer is kept and every caller has a fresh 20 minutes.
  No user's request can count as a start.
- You only count as phoned on the word of someone who has acknowledged the news, and who is a leader
  or was given your call. Only such a caller records missing you, or takes a reply for you, and
  always in their own name. A missed call or a reply is never changed or removed.
- A member never adds a reply that takes them over 10 for one person on a notice. Once they've
  recorded 10 missed calls to that person, each further one is at least 15 minutes after their last.
- Every missed call, of any kind, makes its caller the one who last missed you, and starts their 15
  minutes. Both can be cleared early in just two ways: by an edit to your number, or by you or such
  a caller once you've heard an open notice. An undo can only bring back a miss that's on record,
  and was recorded since your number last changed.
- Every edit to your number is counted. A caller who hasn't been given your call since the last edit
  can't record a wrong number, unless they're a leader who was never given it.
- Only a leader pauses your calls or ends a pause, and a wrong number never replaces one. Calls that
  a wrong number has stopped are only resumed by a leader or by an edit to the number.
- Only a leader posts or closes a notice, or adds people to it. Its words never change, and nobody
  is dropped from it. Once it's closed, it can't be reopened and its record is fixed.
- Only a leader changes someone else's name or number, or says that someone has left.

The store also tests each of those as it saves. Nobody can be on two lists, since the calls are saved
under the person who is to be phoned. That nobody is given a name that's already on the roll is
checked on every change, and isn't proved.

The next two lists are proved of three functions. That every change runs them is only tested.

**Of `mend`,** which shares out the calls. A volunteer is *free* for someone if they've offered on
that notice, have fewer than three calls, aren't standing by, and haven't just tried that person.
- A call goes to the free volunteer with the fewest outstanding, except that the caller who last got
  no answer from that person is passed over whenever another is free. Once their misses have been
  forgotten, that's whoever last missed them about this notice. "The fewest" is proved of `give`,
  which hands out every call today. Code that went round it would only be stopped from choosing
  someone who was already busier than another free volunteer.
- Nobody is left waiting while a volunteer is free to ring them, unless they have no number, have
  left, or are paused or have a wrong number. Someone who is on a list for one notice does wait for
  the others, even if those are more urgent.
- Nobody who has left is on a list or has one. Nobody is on a list for a notice on which they're
  paused or have a wrong number.
- In the queue of calls, when tries and deadlines are equal, nobody who has a password is ahead of
  someone who has none. That calls are given out in the queue's order is only tested.
- A call that's still needed stays with its caller until they stop or have tried it.
- You're only noted as having been given a call when it's put on your list, and then with the number
  that the person has after that change.
- Everyone who has calls has a time to record one by. It starts at 20 minutes, and being given more
  calls doesn't move it.

**Of `keep_watch` and `ask_the_wanted`,** which decide what mail is due:
- Each open notice, and no closed one, is marked exactly when its calls have stopped or everyone has
  heard. The leader's mail is then set for 20 minutes later if the calls have stopped, or 2 if
  everyone has heard. While that lasts, neither function moves that time or sets it again.
- If someone is unreached, a correction is queued for each leader who is noted as having been told
  that everyone had heard, and anyone else who was told stays noted. That's proved of `next_watch`,
  which works out each notice's new record. Noting who was told, finding who is a leader and
  delivering the correction are only tested.
- A volunteer is noted as having been asked exactly when they're first wanted since a check-in. That
  one mail goes with each such note is only tested.
- Who is *standing by* is worked out just as NOTES.md says. They're *wanted* exactly when someone is
  waiting whom they'd be free for if they checked in. Passing that to the screens is only tested.

The code that sends those mails can't look inside a saved number or reply. A leader's mail does give
the headline and people's names, whatever was typed in those.

**Of today's mutations and queries:**
- "I'm ready" is accepted from anyone on the roll, and only checks them in. So it touches no offer
  and no caller's time. Recording a call checks you in too, and acknowledging does if you offer.
- Acknowledging, handing back, and recording a call as reached or missed are accepted exactly when
  they're allowed, and save what they say, with any reply. No limit stops you from acknowledging,
  offering or recording "reached" without a reply. A voicemail leaves the person unreached.
  "Wrong number" is saved as "No answer" exactly when the number has changed since that caller was
  last given the call.
- A call with others ticked is accepted exactly when each of them could be recorded alone, and any
  reply is allowed. Each one's record is then just as if they had been recorded alone, so anyone who
  had heard is left as they were. The answer lists exactly those who are newly recorded, and a reply
  is only saved for the person whom the form is about.
- A pause that's accepted takes effect, and a new number never lifts a pause. An undo that's accepted
  takes back exactly those whom it names who haven't acknowledged, and whose call it's the user's to
  undo.
- Acknowledging, recording a call, pausing and undoing only change the records of the people whom
  the request names, on that one notice. So none of those four counts someone as having heard just
  because they share a phone. That isn't proved of other changes, such as an edit to a number.
- "Close this notice" never leaves anyone unreached but those whom the leader's request names. An
  update closes a notice without that check.
- The unreached that the leaders' screen is sent are exactly the notice's people who haven't heard.
- A member's board has exactly the open notices that were sent to them, and exactly their own calls,
  each with that person's number. Their past notices have none that weren't sent to them.
- A notice's count says that all have heard exactly when nobody is unreached. Any other count, such
  as "3 of 5", is only tested.

A saved number or reply can only be shown through two functions. They show a number only to its
owner, their current caller and the leaders, and a reply only to its owner and the leaders. A reply
that a caller took is only shown to its owner if the record says that they had heard by then. One
rule and one index also look inside a reply, to see who took it. That an undo hides the call's
reply, and that each screen asks as the right person and gives nothing away by a count or a refusal,
are only tested.

A third function reads numbers to find the households, and returns only ids. It puts two people
together exactly when both are unreached and their numbers have the same digits. For a member, it
also has to be that they were given each one's call, and either have that person on their list or
were last given the call with today's number. Reading a number's digits, with its "+64", and turning
the households into boxes are only tested.

**Of two functions behind the list of people:**
- The picks can be read for sending exactly when the typed text is blank, and are then just those who
  were picked. That each form reads them that way, with the text that's in its field, is only tested.
- If the text is someone's whole name, the best match is someone of that name. The rest of the order,
  and whom Enter picks or refuses to, are only tested.

## What's only tested
- That the timers run when they're due. That a check-in, a 15-minute wait or a caller's 20 minutes
  doesn't end early is checked each time.
- That each start of the server is saved as one, before anyone can go quiet. A machine that was
  frozen, or whose clock jumped ahead, hasn't started again, so its callers get no fresh 20 minutes.
- Whose 10 a reply counts toward. The limit, its rule and its claims all ask the same index.
- The rest of the order in which people are phoned, and ties between equally busy callers.
- That missed calls are forgotten when they should be, and that an undo brings back the right ones.
- Who a notice or an update goes to, and that a valid post, closing, pause, undo or change to the
  roll is accepted.
- That "I'm ready" gives a wanted volunteer a call, that offering as you post is a check-in, and that
  no other button is.
- When "Overdue" is due, and that each mail goes once, or is dropped when it's no longer true.
- That the past notices leave none out, and that only an admin's choice changes a role.
- Who may see an email address, and that the leaders' screens refuse a member.
- Who each mail goes to and what it says, and everything on the page, including its counts, lists
  and tree.
- That only its button sends a notice, and that the board fits a small phone, both in Chromium. A
  test can't enlarge the browser's text, so it narrows the window in proportion instead.
- People acting at once, lost replies, outages, and a club of 500 on the built server, even with
  all of them at one number.

src/busy_evening.tests tries the first eight on random evenings. After every step and every timer, it
compares the boards, the leader's lists and the mail with src/paper_tree.tests, a plain version of
the rules.

## Finding your way
- src/state.stet has the saved data, and src/access.stet who may do what.
- src/rules.stet lists the rules for every change. The longer ones are in call_rules.stet and
  miss_rules.stet.
- src/mending.stet shares out the calls, with call_queue.stet and callers.stet. Their claims are in
  the terms of src/mending_spec.stet, and the mutations' in those of src/recording_spec.stet.
- src/households.stet lists who shares a phone, for the form in site/src/call_list.stet.
- src/readiness.stet says who is standing by, and volunteer_mail.stet asks them. src/watching.stet
  follows each notice, and leader_mail.stet reports it. Their claims use src/watching_spec.stet.
- site/src/people_picker.stet is the list of people, with its rules in picks.stet and
  name_search.stet.
- site/src/app.stet is where the page starts. share/limits.stet has the waiting times and the limits,
  which the rules, the specs and the paper tree restate.

The page uses Stet's look, data table, tree view, dialogs, menus, toasts and MultiSelect. It leaves
out tabs, since a leader needs the unreached, the callers and the replies in sight together.

## Putting it online
Stet's pages are experimental, and `stet doc KNOWN.pages` lists their known bugs.

For a hosting service, run `stet release --verify --target x86_64-linux-gnu` and then `stet deploy docker`, which adds a Dockerfile and out/backup. Ship everything in out/, and give it these settings. `stet doc DEPLOY BACKUPS` has the rest.
- HOST=0.0.0.0 serves other machines, and PORT is 8080 by default. HOSTS lists the names that people call it by, separated by commas, such as notes.example.com or a router's nas.lan or nas.fritz.box. The server refuses any other, apart from an address or a local name such as localhost.
- STET_BEHIND_PROXY=https says that a proxy in front of it handles TLS. With no proxy, as on a local network, set it to `none`. Passwords and cookies then travel unencrypted.
- DATA is the folder that it saves in, which has to be on a disk that lasts. After the first start, set DATA_THERE=1, so that it won't start empty if that disk is missing. Back it up with `out/backup --from FOLDER --to NEW_FOLDER`, and never with cp. Do that before each upgrade, since an earlier release may refuse what a later one has saved.
- On data from a release that had no check-ins, each volunteer with an empty list starts out standing by. The 2 and 20 minutes of each open notice begin at the upgrade, and one that's already overdue is reported. So close any finished notices first, if you don't want mail about them.
- ADMIN_EMAIL and ADMIN_PASSWORD add an admin. Use an address that's yours, since its mail can reset the password. If no admin can sign in, a new address adds another.
- SMTP is the mail relay's HOST:PORT, and SMTP_LOGIN is user:password@HOST if it needs a login. MAIL_FROM is the sender's address, and SITE_URL is where a mail's links lead.
