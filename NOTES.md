# Notes

## Rules that must always hold

### Who may see and do what
- **A visitor** can sign in or reset a password, and sees nothing else. Nobody joins without an
  invitation.
- **A member** sees the notices that were sent to them, and how many people have heard each. They
  acknowledge a notice, reply to it, offer to make calls, record their own calls, hand them back, and
  change their own name and number.
- **A phone-only member** is on the roll but has no account. They're phoned like anyone else.
- **A leader** also keeps the roll, posts and closes notices, sees every notice with who remains
  unreached, and may phone anyone on it. Any leader can look after any notice.
- **An admin** is a leader who also gives out roles. Admins can demote or remove each other.
- **Someone who has left** can't sign in, and is neither phoned nor given calls.

### Calls
- Nobody is on two callers' lists at once, or has more than three people to call, however many
  notices are open.
- Only someone who has acknowledged the news, and has offered to help, is given calls about it.
- Nobody is on a list for a closed notice, or for news that they've heard. So acknowledging takes you
  off at once.
- Nobody with an empty list is given a call unless they themselves checked in within the last 10
  minutes. So a volunteer who is standing by isn't free.
- A call goes to the free volunteer who has the fewest outstanding, but someone who didn't pick up
  goes next to a different caller whenever one is free, even a busier one.
- Nobody is left waiting while a volunteer is free to phone them.
- Everyone gets one try before anyone gets a second. After that, the earliest deadline goes first, and
  then the people who have no password, including anyone who hasn't used their invitation. Ties go to
  the older notice, and then to whoever was put on the roll first.
- Nobody picks their own calls. Only you can hand yours back, unless you go quiet, and they then go to
  other volunteers.
- Nobody goes quiet unless the server has been running for the whole of their 20 minutes, and no other
  person can restart that time.
- Only a leader pauses or resumes someone's calls. Neither a wrong number nor a new one ends a pause.

### The record
- Only a leader posts a notice or adds someone to it, and its words never change. A closed one is
  never reopened, and its record is fixed.
- A notice is only posted, updated or added to when the leader presses its button, and never by Enter
  in a field. The button is refused while the list of people holds unpicked text other than spaces.
  The form then quotes that text, and keeps all that was entered. Switching to "The whole club" drops
  the text.
- Typing someone's whole name and Enter never picks anyone else.
- Nobody is dropped from a notice. Whoever hasn't heard is shown to the leaders as unreached, even if
  they're paused, have a wrong number or have left.
- Only you can acknowledge for yourself, or offer your own help.
- You only count as phoned on the word of someone who has acknowledged the news, and who is a leader
  or was given your call. A voicemail doesn't count, and nor does being emailed.
- Nobody counts as having heard just because they share a phone. The caller has to tick them, which
  counts the same people, on the same caller's word, as recording them one at a time would.
- Only such a caller records a missed call to you, or takes a reply for you, and it bears their name.
  Neither is ever changed or removed.
- At any limit, a member can still acknowledge, and still record reaching someone, without a reply.
- A leader who was told that everyone has heard is told again if that stops being true while the
  notice is open.

### Privacy
- Your number is seen only by you, the leaders, and the caller who has you on their list right now.
- Your replies are seen only by you and the leaders.
- Your email address is seen only by the leaders.
- The mails that ask for a caller or tell a leader how things stand never give a number or a reply.

## Other rules that a user would notice

### The roll and the page
- No two people on the roll have the same name or email address, though they may share a phone.
  A member who tries to take a name is told if it's on the roll.
- A new invitation ends the earlier link, and keeps any role that the person was given.
- Times are shown in the reader's own time zone.
- Every button, number and sentence on the board is whole and within reach, without scrolling
  sideways, from 320 pixels wide and with text of up to 20 pixels. Your own name in the top bar is
  shortened if there's no room for it.

### Notices
- "The whole club" is whoever is on the roll when the notice is posted. Those who have an account or
  an invitation are emailed each notice that's sent to them.
- A notice's author counts as having heard. Another leader who acknowledges it is added to it.
- A deadline has to be in the future. Once it passes, the notice is marked overdue and the calls go on.
- An update closes the notice that it replaces, and goes to the same people, apart from any who have
  left. Everyone has to hear, and volunteer, afresh. It keeps no pause or wrong number.
- A closing is refused if someone is unreached who wasn't when the leader pressed Close.
- A closed or replaced notice can't be acknowledged or replied to. A caller who was typing a reply is
  shown their text, and has to pass it on some other way.

### Choosing who hears
- The person whose whole name was typed is listed first, then the names that begin with the text, and
  then the other matches, each group in order of name. Capitals, and spaces at either end, make no
  difference. A name with other accents or spacing counts as whole, after any that matches exactly.
- Enter picks the first, or whoever an arrow has just chosen. With no text and no arrow, it picks
  nobody.
- Nor does it pick anyone for the whole name of someone who is already picked, is already on the
  notice or has left. The reason takes the list's place until the next key, and a click or an arrow
  can then pick another match.

### Who rings whom
- Someone who was phoned can sign in and offer to help too.
- Someone who hasn't heard two notices is phoned about each. Acknowledging one doesn't stop a call
  about the other.
- Between equally busy volunteers, a call goes to whoever has been given the fewest on that notice,
  and then to whoever was put on the roll first.
- A call stays with its caller, who may be dialling it, even if another volunteer turns up or the
  person sets a password.
- No caller is given the same person again within 15 minutes of missing them. If the person
  acknowledges or is reached about any notice, their misses are *forgotten*. That ends the wait, and a
  miss then only counts on its own notice, where a different caller is still preferred.
- A wrong number stops that notice's calls to the person, until a leader resumes them or the number
  changes.
- Any edit makes a new number, even one that only changes the spacing, removes the number or puts back
  an earlier one. The person's misses are then forgotten for good, so no undo brings them back. If a
  caller was last given the call before the edit, their "Wrong number" is recorded and treated as "No
  answer", and they're told that there's a new number. A call that the edit gives out comes after it.
- A caller who has calls and records nothing for 20 minutes *goes quiet*. That, or handing calls back,
  withdraws their offer on every open notice. They can offer again.
- If someone who has left rejoins while a notice is open, any offer that they'd made stands again.
- When the server starts, however short the outage was, each caller who has calls keeps them and their
  offer, and has a fresh 20 minutes. If it can't save, as on a full disk, those begin once it can.
  Every other wait and deadline goes by the clock, even through an outage.

### Recording and undoing a call
- A caller can still record a call that has been handed on, as when the person rings back. If the
  person had already heard, that stands, and their reply is added, with no undo.
- The caller or a leader can undo "reached", unless the person has since acknowledged on the page.
  Their missed calls then count again, apart from any from before they heard some other notice.
- After an undo, a reply that a caller had taken for the person may be someone else's. The leaders
  still see it, with a warning, and the person doesn't.
- A member may write 10 replies for any one person on a notice, whether for themselves or taken by
  phone. Each writer has their own 10, and all that they've saved count, even from undone calls. A
  request with an eleventh is refused whole, and the text stays in the form.
- Once a member has recorded 10 missed calls to one person on a notice, at whatever numbers, another
  is accepted only when 15 minutes have passed since their last.
- Leaders have neither of those limits.

### Households
- Each form for recording that someone was reached has a box, such as "I also spoke to Quin", for each
  other person at that number who was sent the notice and hasn't heard it. That includes those who
  are paused or have left. The boxes are in order of name, start unticked, and don't change while the
  form is open.
- Two numbers are the same if their digits are, once a leading "+64" is read as "0". So "+64 (0)3" has
  a zero too many. People who have no number don't share one.
- A member only has a box for someone whose call they've been given on that notice, now or earlier.
  Nor may a box give away a new number. So each of the two people has to be on the member's list, or
  have the number that they had when the member was last given their call.
- The form is saved whole or not at all. Everyone ticked is recorded as reached by that caller, at
  that time, even if a number has been edited since the form opened. If anyone on it has heard
  meanwhile, that stands. A reply is only for the person whom the form is about, and so is a missed
  call.
- The message that follows names just those who were newly recorded. Its "Undo", which is the only one
  on a caller's board, takes them all back. It passes over anyone who has since acknowledged, or whose
  call is no longer that member's to undo. If that leaves nobody, it says why.

### Standing by
- You *check in* by offering to help, even as you post, by recording a call as reached or missed, or
  by pressing "I'm ready". One check-in covers all your notices. A request that's refused isn't one.
- A volunteer with nobody to call on any notice is *standing by* once their last check-in is 10
  minutes old. They keep their offers, and their board says so and has the button. That starts as
  soon as their last call is taken off their list, so they aren't given another in its place.
- "I'm ready" never renews an offer that has ended, or restarts a caller's 20 minutes.
- Someone standing by is *wanted* whenever pressing it would give them a call. Their board then says
  "Someone is waiting for a call.", and they're emailed "Can you make a call?", which names nobody.
  They get one such mail at most between check-ins, even if that one was dropped.
- An open notice's list of callers shows who is standing by, and who is wanted for any notice. Its
  warning that nobody is making calls also shows if someone is waiting and all its volunteers are
  standing by.

### Telling the leader
- These mails go to the notice's author, or to every leader and admin if the author has left or is
  no longer one. That includes a leader who has only been invited. Each gives the headline, how many
  have heard, up to ten names of the unreached, and a link to the leaders' screen. Those who are
  paused or have left are named last.
- "Calls have stopped" is sent once for each spell of 20 minutes or more in which some people are
  unreached and none of them is on any caller's list, even for other news. That leaves out those who
  are paused or have left, and counts a wrong or missing number.
- "Overdue" is sent once, if anyone is unreached as the deadline passes. A later undo doesn't send it.
- "Everyone has heard" is sent once for each spell in which that's true for 2 minutes.
- "Not everyone has heard" is sent when someone is unreached after that mail was sent, or may have
  been. It also goes to any other leader who was told. If it's dropped, or they aren't a leader just
  then, they're sent it when someone is next unreached while they're a leader.

### The mails to volunteers and leaders
- Each is sent within a minute of being due, if mail is working. A restart neither loses one nor makes
  it due again.
- One that's held up is dropped if it's no longer true, or its reader may no longer see it. It isn't
  passed on to anyone else. One that's still sent has the latest count and names.
- Nothing is sent about a closed or replaced notice, or to someone who has left.
