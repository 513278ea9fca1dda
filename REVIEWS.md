# Reviews

## 2027-01-09, at 7c76b0a

I read the server and the page, and tried the built program over HTTP, in Chromium at desktop and
phone sizes, and in scenes. That covered strangers, people who are demoted or leave, a shared device,
a request repeated across a restart, a save during an outage, 100 races to record one household,
double presses, reloads with a form half filled, 17 ways to write one number, odd names and mail
text, deadlines at daylight saving and in 9999, and clubs of 500 and 2,000. I found nothing wrong in
sharing out calls, recording a household or keeping numbers private, and nothing slow.

### Bugs, worst first

1. **Someone whose name was typed but not picked is left off a notice, with no warning.**
   - Input: in "Post news", Lee chooses "Just the people on the trip" and picks Pat. He types "Quin",
     who is on the roll, presses Tab or clicks another field, and presses "Post it". The field still
     shows Pat and Quin.
   - Right answer: the notice goes to Quin too, or the form says that she hasn't been picked. The
     leader "must know that everyone has heard" (SPEC.md).
   - What it did: it posted to Pat alone. Once Pat was reached, Lee's screen said "Everyone has heard.
     Ka pai!". "Add people" drops a typed name in the same way.

2. **Enter in the list of people posts the notice before the list is finished.**
   - Input: on the same form, with the headline and message written, Lee types "Pat" and Enter, which
     picks her. He types "Quinn", a misspelling, and Enter.
   - Right answer: the form stays open, saying "Nobody else on the roll matches." Enter is how each
     name is picked, and a notice can't be edited or taken back.
   - What it did: it posted at once, to Pat alone and with no deadline, and went to the board. Enter
     in the empty field does that too. In "Add people", it adds those picked so far and closes.

3. **A pause on someone who has no number can't be seen or ended.**
   - Input: Rua is the only one unreached, and has no number. On the leaders' screen, Lee chooses
     "Pause their calls".
   - Right answer: the row shows the pause, and the menu has "Resume their calls", as for anyone else.
   - What it did: the row still says "Needs a number", and the menu still offers only to pause. Yet
     the pause holds. "Calls have stopped" wasn't sent in two hours, as it is without the pause, and
     when Rua is given a number she turns out to be "Calls paused".

4. **Two people on the roll can have names that look exactly alike.**
   - Input: with Rua on the roll, paste a line whose name is "Rua" between the unseen marks U+202A and
     U+202C, as can come with text that's copied from an address book. Or a member changes their own
     name to "Lee" followed by U+200B.
   - Right answer: it's refused, as "lee" and " Lee " are. "No two people on the roll have the same
     name" (NOTES.md).
   - What it did: both were saved.

### For the owner to decide

I saw each of these. README.md or NOTES.md names all but the last two.

- **A house can still be rung twice.** Rua, Sam, Pat and Quin are unreached, and Pat and Quin share a
  phone. Ann offers and gets the first three, and Bo gets Quin. Ann's form for Pat has no box for
  Quin. This is the open question in NOTES.md. Ann also loses a box that she had, if Quin's number is
  only respaced and Quin then leaves her list.
- **"+64 (0)3 555 0101" doesn't share a phone with "03 555 0101",** though the page's link dials it as
  +64 3 555 0101. Nor do "+64 03 …" and "0064 3 …".
- **A server that's suspended takes its callers' offers away.** After a freeze of just over 20
  minutes, Ann had gone quiet and lost her call, though she couldn't have recorded it. NOTES.md says
  that nobody goes quiet unless the server has been running. This matters on a host that sleeps.
- **"Wrong number" about an old number can stop the calls to the corrected one,** if it comes from a
  caller who has been given the call again, or from a leader who was never given it.
- **A reply that's put down to the wrong person can stay theirs.** Ann records Rua's words as Pat's,
  and Pat acknowledges before she can undo it. The undo is refused, Pat can read the reply, and the
  leaders get no warning.
- **An update forgets a pause,** so someone whom a leader had paused is put on a list again.
- **If the only one unreached has left the club, and there's no deadline, the leader gets no mail.**
  Neither "Everyone has heard" nor "Calls have stopped" came in three hours.
- **A slow second tap lands on the next person or notice, and can't be undone.** Two taps 0.6 s apart
  on "No answer" for Pat also recorded a miss for Quin. With two unread notices of the same height,
  two on "Got it, but I can't call" acknowledged both, so nobody would phone about the second. A double
  click, or taps 0.3 s apart, counted once.
- **Whoever invites a phone-only member can acknowledge as them,** by sending the invitation to an
  address of their own.

## 2027-01-09, a second look, at 2c97de3

The code is as it was at 7c76b0a, so the findings above stand and aren't repeated. I looked elsewhere,
over HTTP, in Chromium and in scenes. That covered upgrades from 2033a6a and 2ba8357 with a form open,
a relay that refuses, defers or hangs on some addresses, 600 invitations at once, odd addresses and
pasted rows, admins demoting each other at once, Back and nine tabs, typing while a notice is replaced,
paging the unreached as they hear, small screens and large text. No saved data was lost, and I found
no way into someone else's account or record. With 500 members, 500 past notices and 50 open ones, a
change took half a second. I couldn't try a backup, since `stet deploy docker` doesn't run here.

### Bugs, worst first

1. **Typing someone's whole name in the list of people can pick someone else.**
   - Input: Ian Reid and Brian Reid are on the roll. In "Post news", Lee chooses "Just the people on
     the trip", types "Ian Reid", presses Enter, and then presses "Post it".
   - Right answer: the notice goes to Ian Reid, whose name is exactly what was typed.
   - What it did: Enter picked Brian Reid, as the field then showed, and the notice went to him alone.
     So Ian was neither phoned nor shown as unreached, and Brian can't be dropped. "Add people" does
     the same, and "Pat" picks Jo Paterson ahead of Pat.

2. **On a small phone, or with large text, a caller can't record a wrong number or a voicemail.**
   - Input: Ann offers to help, and is given Pat, Quin and Rua. Her screen is 320 pixels wide, or it's
     390 and the browser's text size is 20 pixels in place of 16.
   - Right answer: each call shows its menu, which is her only way to "Wrong number" and "Left a
     message". Without it she can only say "No answer", so a wrong number goes on being rung.
   - What it did: the menu's button was wholly beyond the card's edge, and a swipe didn't bring it into
     view. "Hand my calls back" was cut short too. At 360 pixels the button shows, but not with text
     of 18.

3. **Someone who was invited but never set a password is phoned as late as those who can sign in.**
   - Input: Ann, Bo, Cy and Di can sign in. Ivy is added after them with an address, and doesn't use
     her invitation. Eight days later, when it has expired, Lee posts to all five, and Ann offers.
   - Right answer: Ivy is on Ann's list. NOTES.md puts "the people who have no account" first, and
     elsewhere tells an account from an invitation. The roll counts Ivy among those who "can only be
     reached by phone", and though she's emailed, she can't acknowledge.
   - What it did: Ann was given Bo, Cy and Di, and Ivy was left waiting. It's the same while the
     invitation is fresh.

4. **A doubled space gets a second person of the same name onto the roll.** This is the last review's
   fourth bug, from an ordinary slip in typing.
   - Input: with `Joan Petrie` on the roll, add `Joan  Petrie`, with two spaces. A pasted list does it
     too, and so does a no-break space in the form.
   - Right answer: it's refused. "No two people on the roll have the same name" (NOTES.md).
   - What it did: it was saved. The roll and the list of people to pick from showed "Joan Petrie" twice.

### For the owner to decide

I saw each of these. README.md or NOTES.md gives the rule behind the first four.

- **Urgent news waits behind old news.** Pat is on Ann's list for a notice with no deadline, and Ann
  records nothing. Lee posts to Pat and Bo with 15 minutes to go, and Bo offers at once. Bo was given
  nobody, and the deadline passed. Pat was only freed after 20 minutes, when Bo was standing by.
- **An undo just after the deadline loses "Overdue".** Ann records Pat by mistake 5 seconds before it,
  and presses "Undo" 8 seconds later. Lee's first mail was "Calls have stopped", 40 minutes on.
- **"Stop helping" on one notice hands back the calls on another, without asking.** That card said
  "There's nobody for you to ring right now", while Ann had three calls on the card below.
- **A volunteer can read every unreached person's number, and the leaders see no sign of it.** Ann
  records each call as reached to be given the next, and then undoes them all. By direct requests she
  had 60 numbers in under a second. The leaders then saw "0 reached" and no tries.
- **Enter in an update's headline posts it with the old message.** Lee changed the headline to
  "Saturday's trip is back on" and pressed Enter. It went out over "The river is up. Stay home.",
  closed the first notice and ended its offers.
- **An update's mail doesn't say that it's an update.** If the headline is left as the form fills it
  in, the mail has the same subject as the one that the member has already acknowledged.
- **An address can't be corrected once its invitation has been used,** even by an admin. That leaves
  out someone who changes their address, and keeps in a stranger who got a mistyped invitation. The
  only way round is to say that the person has left, and free their name for a new entry. Nor can an
  invitation be withdrawn, except by sending another.
- **A caller has only the message's 10 seconds to undo a call.** After that their board doesn't show
  whom they reached, so they can't add a later reply either. A leader can still undo it.
- **A leader's open menu moves when the list changes.** Lee was about to press "I got no answer" when
  Ann offered to help. The menu rose 105 pixels, and a click at the same spot paused that person.
