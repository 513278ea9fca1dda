# The Mending Phone Tree

This is a notice board for a tramping club's urgent news. When a trip changes at short notice, a
leader posts the news and needs to know that everyone has heard it.

Members acknowledge the news on the page, and each one who offers to help is given up to three people
to phone. If someone doesn't pick up, or a caller stops or goes quiet, the call passes to another
volunteer. The leader sees who is still unreached, every reply, and who told whom, and is emailed if
the calls stop, if the deadline is missed, and when everyone has heard.

[NOTES.md](NOTES.md) has the club's rules in full.

## Try it

You need Stet, and Node 22.15 or later. Start the app from this folder:

    ADMIN_EMAIL=you@example.com ADMIN_PASSWORD=a-long-password stet run --watch

1. Open http://127.0.0.1:8081, and sign in with that address and password.
2. Choose **Roll** and then **Paste a list**. Paste these lines, and press **Add them all**.

       Pat, 021 555 0101
       Quin, 021 555 0102
       Rua, 021 555 0103
       Sam, 021 555 0104

3. Choose **Board** and then **Post news**. Enter the headline "Trip is off" and the message "The
   river is up." Leave **I'll make calls too** ticked, and press **Post it**.
4. The board says "1 of 5 have heard", which is you, and asks you to ring Pat, Quin and Rua. Press
   **Reached** under Pat, and then **They've heard**. Sam joins your list.
5. Do the same for Quin, Rua and Sam. The board now says "All 5 have heard".
6. Press **See who has heard**. The leaders' screen says "Everyone has heard. Ka pai!"

Those four can only get the news by phone. To let someone sign in and help, end their line with an
email address, as in `Ann, 021 555 0105, ann@example.com`. They're sent an invitation, which
`stet run` prints in place of mailing it. An admin can then make them a leader from the roll.

Press Ctrl-C to stop the app. It keeps what you entered in the folder data/.

## What is proved

A proof covers every case, where a test only tries some. These proofs assume that Stet's store and
sign-in work as they say, and that "you" are whoever signs in as you. They cover the requests that
finish, and all but the last are about what the server saves and sends.

**The calls are shared out properly.**
- Nobody has more than three calls, or any unless they've acknowledged the news and offered to help.
- Nobody is on a list for news that they've heard, or for a closed notice.
- Someone with an empty list only gets a call if they've shown in the last 10 minutes that they're
  there. An offer only ends when its owner hands their calls back or runs out of time.
- The step that shares out the calls gives each to the free volunteer who has the fewest, but passes
  over the one who last missed that person if another is free. It leaves nobody without a caller
  while one is free for them, unless they've left, are paused, or have a wrong or missing number.

**The leader can trust the list of who has heard.**
- You only count as having heard on your own word, or on that of someone who has acknowledged the
  news and is a leader or was given your call. Only that caller or a leader can undo it.
- Recording a call counts just the people whom it names. A voicemail counts nobody.
- An acknowledgement or a call that the rules allow is always accepted, and saved with its reply.
- Nobody is dropped from a notice, and the leaders' screen is sent exactly those who haven't heard.
- Only a leader posts a notice, adds people to it, pauses someone's calls or closes it. Its words
  never change, and nor does its record once it's closed.
- The step that follows each open notice marks it exactly when its calls have stopped or everyone has
  heard, and sets a time to tell the leader.

**Numbers and replies stay private.**
- Only two functions can show them. One gives a number to just its owner, their current caller and
  the leaders, and the other gives a reply to just its owner and the leaders.
- Finding who shares a phone gives out no number, and only matches numbers that the viewer may see or
  has been shown.
- The mails that ask for a caller or report to a leader can't read a saved number or reply.

**The news goes to the right people.**
- A member's board is sent exactly their own open notices and their own calls.
- Behind the list for choosing people, one function ranks a whole name first, and another refuses to
  give the picks while there's text that hasn't been picked.

## What is only tested

Tests check the following, but nothing proves it.
- The page shows what it's sent, sends what the user chose, and fits a small phone. A notice goes to
  the people who were picked, and only when its button is pressed.
- Every change runs the two steps above. Each screen asks for a number or a reply as the right person,
  and gives nothing away by a count or a refusal.
- Calls are handed on after 20 minutes and tried again after 15, and a restart loses none of them.
- Each mail goes to the right people, says the right thing, and is corrected or dropped if need be.
- People are phoned in the right order, an undo brings back the right missed calls, and two ways of
  writing a number count as one phone.
- Only an admin gives out roles, only leaders see email addresses and the leaders' screens, and a
  leader's valid request is accepted.

The tests include people acting at once, outages, a club of 500, and random evenings that are
compared with a plain version of the rules.

Two rules are kept in other ways. Nobody can be on two lists, since a call is saved under the person
who is to be phoned. That no two people are given the same name is checked on every change.

## Known limits

**People and privacy**
- Odd spacing or an unseen character lets two names on the roll look alike.
- An email address can't be changed once its invitation has been used.
- A leader chooses where an invitation goes, so they could sign in as the person whom they invite.
- A volunteer can read the numbers of the unreached by recording calls and then undoing them.

**Calls**
- A slow second tap lands on the next person or notice.
- A pause on someone with no number can't be seen or ended until they have one.
- A house that's split between two callers is rung twice, unless a leader records it.
- Someone who is on a list for one notice waits to be phoned about another, even a more urgent one.
- The app can't know which number a caller dialled. If a number is corrected during a call and the new
  one is wrong too, it's rung once more. A late report about the old number stops the calls to the new
  one, if it comes from a caller who has been given the call again, or from a leader who never had it.
- A server that was frozen, or whose clock jumped ahead, counts that time against its callers, who may
  lose their calls. Only a restart gives them a fresh 20 minutes.

**Mail**
- An update's mail doesn't say that it's an update.
- A mail can arrive twice if the server or the connection fails just as the relay takes it. If the
  app can't tell whether "Everyone has heard" went, it assumes so, and corrects it if need be.

**Browsers**
- Stet's support for web pages is experimental, and only Chromium has been tried. The tests can't
  enlarge its text, so they narrow the window in proportion instead.

## Putting it online

You need a machine that stays awake, a disk that lasts, a mail relay, and a proxy that handles HTTPS.

1. Run `stet release`, which proves and tests the program and builds it in out/. If the server is a
   different kind of machine, add its kind, as in `--target x86_64-linux-gnu`.
2. Copy everything in out/ to the server, and have it run `out/main` with the settings below in its
   environment.
3. Point the proxy at its port. The path /healthz answers once the app is running.

| Setting | What it does |
|-|-|
| `HOST`, `PORT` | It listens on 127.0.0.1 and 8080 by default. Set `HOST=0.0.0.0` to serve other machines. |
| `HOSTS` | This lists the names that people call it by, with commas between them, such as `tree.example.org` or a router's `nas.lan`. It refuses any other, apart from an address or a local name such as localhost. |
| `STET_BEHIND_PROXY` | Set this to `https` behind the proxy. With no proxy, as on a local network, set it to `none`. Passwords and cookies then travel unencrypted. |
| `DATA` | This is the folder that it saves in. |
| `DATA_THERE` | Set this to `1` after the first start, so that it won't start empty if the disk is missing. |
| `ADMIN_EMAIL`, `ADMIN_PASSWORD` | These add the first admin. Use an address that's yours, since its mail can reset the password. If no admin can sign in, a new address adds another. |
| `SMTP`, `SMTP_LOGIN` | These are the mail relay's `HOST:PORT`, and `user:password@HOST` if it needs a login. |
| `MAIL_FROM`, `SITE_URL` | These are the sender's address, and the app's own address for links, such as `https://tree.example.org`. |

If a mail setting is missing or wrong, the app logs which one and sends no mail.

**To back it up,** stop the server with SIGTERM or Ctrl-C, and wait for it to exit. Copy the whole
`DATA` folder with `cp -a`, start the server again, and keep the copy on another machine. Never copy
the folder while the server is running. The log suggests `stet deploy backup`, but this copy of Stet
can't make that tool, or a Dockerfile.

**To restore a backup,** stop the server, point `DATA` at a copy of the backup, and start it. Whatever
happened after the backup is lost, and mail that was waiting then may be sent again.

**To upgrade,** take a backup and then replace out/. An earlier release may refuse what a later one
has saved. If your release is from before the "I'm ready" button, close any finished notices first, or
their leaders will be emailed about them. Its volunteers who have no calls will start out standing by.

## Working on it

`stet test` runs the tests, which also need Chromium, and `stet prove` runs the proofs.
[AGENTS.md](AGENTS.md) says where things are, and how to change them.

The page uses Stet's look, data table, tree view, dialogs, menus, toasts and MultiSelect. It leaves
out tabs, since a leader needs the unreached, the callers and the replies in sight together.
