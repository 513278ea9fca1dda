# Reviews

## 2027-01-09, at 7c76b0a

I read the server and the page, and tried the built program over HTTP, in Chromium at desktop and
phone sizes, and in scenes. That covered strangers, people who are demoted or leave, a shared device,
a request repeated across a restart, a save during an outage, 100 races to record one household,
double presses, reloads with a form half filled, 17 ways to write one number, odd names and mail
text, deadlines at daylight saving and in 9999, and clubs of 500 and 2,000. I found nothing wrong in
sharing out calls, recording a household or keeping numbers private, and nothing slow.

### Bugs, worst first

1. **Someone whose name was typed but not picked is left off a notice, with no warning.**
   - Input: in "Post news", Lee chooses "Just the people on the trip" and picks Pat. He types "Quin",
     who is on the roll, presses Tab or clicks another field, and presses "Post it". The field still
     shows Pat and Quin.
   - Right answer: the notice goes to Quin too, or the form says that she hasn't been picked. The
     leader "must know that everyone has heard" (SPEC.md).
   - What it did: it posted to Pat alone. Once Pat was reached, Lee's screen said "Everyone has heard.
     Ka pai!". "Add people" drops a typed name in the same way.

2. **Enter in the list of people posts the notice before the list is finished.**
   - Input: on the same form, with the headline and message written, Lee types "Pat" and Enter, which
     picks her. He types "Quinn", a misspelling, and Enter.
   - Right answer: the form stays open, saying "Nobody else on the roll matches." Enter is how each
     name is picked, and a notice can't be edited or taken back.
   - What it did: it posted at once, to Pat alone and with no deadline, and went to the board. Enter
     in the empty field does that too. In "Add people", it adds those picked so far and closes.

3. **A pause on someone who has no number can't be seen or ended.**
   - Input: Rua is the only one unreached, and has no number. On the leaders' screen, Lee chooses
     "Pause their calls".
   - Right answer: the row shows the pause, and the menu has "Resume their calls", as for anyone else.
   - What it did: the row still says "Needs a number", and the menu still offers only to pause. Yet
     the pause holds. "Calls have stopped" wasn't sent in two hours, as it is without the pause, and
     when Rua is given a number she turns out to be "Calls paused".

4. **Two people on the roll can have names that look exactly alike.**
   - Input: with Rua on the roll, paste a line whose name is "Rua" between the unseen marks U+202A and
     U+202C, as can come with text that's copied from an address book. Or a member changes their own
     name to "Lee" followed by U+200B.
   - Right answer: it's refused, as "lee" and " Lee " are. "No two people on the roll have the same
     name" (NOTES.md).
   - What it did: both were saved.

### For the owner to decide

I saw each of these. README.md or NOTES.md names all but the last two.

- **A house can still be rung twice.** Rua, Sam, Pat and Quin are unreached, and Pat and Quin share a
  phone. Ann offers and gets the first three, and Bo gets Quin. Ann's form for Pat has no box for
  Quin. This is the open question in NOTES.md. Ann also loses a box that she had, if Quin's number is
  only respaced and Quin then leaves her list.
- **"+64 (0)3 555 0101" doesn't share a phone with "03 555 0101",** though the page's link dials it as
  +64 3 555 0101. Nor do "+64 03 …" and "0064 3 …".
- **A server that's suspended takes its callers' offers away.** After a freeze of just over 20
  minutes, Ann had gone quiet and lost her call, though she couldn't have recorded it. NOTES.md says
  that nobody goes quiet unless the server has been running. This matters on a host that sleeps.
- **"Wrong number" about an old number can stop the calls to the corrected one,** if it comes from a
  caller who has been given the call again, or from a leader who was never given it.
- **A reply that's put down to the wrong person can stay theirs.** Ann records Rua's words as Pat's,
  and Pat acknowledges before she can undo it. The undo is refused, Pat can read the reply, and the
  leaders get no warning.
- **An update forgets a pause,** so someone whom a leader had paused is put on a list again.
- **If the only one unreached has left the club, and there's no deadline, the leader gets no mail.**
  Neither "Everyone has heard" nor "Calls have stopped" came in three hours.
- **A slow second tap lands on the next person or notice, and can't be undone.** Two taps 0.6 s apart
  on "No answer" for Pat also recorded a miss for Quin. With two unread notices of the same height,
  two on "Got it, but I can't call" acknowledged both, so nobody would phone about the second. A double
  click, or taps 0.3 s apart, counted once.
- **Whoever invites a phone-only member can acknowledge as them,** by sending the invitation to an
  address of their own.
