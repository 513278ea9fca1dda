# Notes

## Rules that must always hold

### Who may see and do what
- **A visitor** can sign in or reset a password, and sees nothing else. Nobody joins without an
  invitation.
- **A member** sees the notices that were sent to them, and how many people have heard each. They
  acknowledge a notice, reply to it, offer to make calls, record their own calls, hand them back, and
  change their own name and number.
- **A phone-only member** is on the roll but has no account. They're phoned like anyone else.
- **A leader** also keeps the roll, posts and closes notices, sees every notice with who remains
  unreached, and may phone anyone on it. Any leader can look after any notice.
- **An admin** is a leader who also gives out roles.
- **Someone who has left** can't sign in, and is neither phoned nor given calls.

### Calls
- Nobody is on two callers' lists at once, however many notices are open.
- Nobody has more than three people to call, over all the open notices.
- Only someone who has acknowledged the news, and has offered to help, is given calls about it.
- Nobody is on a list for news that they've heard, so acknowledging takes you off at once.
- Nobody is on a list for a notice that's closed.
- Nobody with an empty list is given a call unless they themselves checked in within the last 10
  minutes. So a volunteer who is standing by isn't free.
- A call goes to the free volunteer who has the fewest outstanding.
- Someone who didn't pick up goes next to a different caller whenever one is free, even a busier one.
- Nobody is left waiting while a volunteer is free to phone them.
- When tries and deadlines are equal, people who have no password come before those who have one in
  the order of calls.
- Calls that are handed back go to other volunteers.
- Nobody picks their own calls. Only you can hand yours back, unless you go quiet.
- Nobody goes quiet unless the server has been running for the whole of their 20 minutes.
- No other person can restart a caller's running time.
- Only a leader pauses or resumes someone's calls. Neither a wrong number nor a new one ends a pause.

### The record
- Only a leader posts a notice, and its words never change afterwards.
- A notice is only posted, or added to, when the leader presses its button, and never while a typed
  name is left unpicked.
- Typing someone's whole name and Enter never picks anyone else.
- Nobody is dropped from a notice. Whoever hasn't heard is shown to the leaders as unreached.
- Only you can acknowledge for yourself, or offer your own help.
- You only count as phoned on the word of someone who has acknowledged the news, and who is a leader
  or was given your call. A voicemail doesn't count.
- Nobody counts as having heard just because they share a phone. The caller has to tick them.
- Recording a household in one go counts the same people as having heard, on the same caller's word,
  as recording them one at a time would.
- Only such a caller records a missed call to you, or takes a reply for you, and it bears their name.
  Neither is ever changed or removed.
- At any limit, a member can still acknowledge, and still record reaching someone, without a reply.
- Only a leader adds someone to a notice. A closed one is never reopened, and its record is fixed.
- A leader who was told that everyone has heard is told again if that stops being true while the
  notice is open.

### Privacy
- Your number is seen only by you, the leaders, and the caller who has you on their list right now.
- Your replies are seen only by you and the leaders.
- Your email address is seen only by the leaders.
- The mails that ask for a caller or tell a leader how things stand never give a number or a reply.

## Other rules that a user would notice
- A volunteer is whoever offers to make calls about a notice, on the page. Someone who was phoned
  can sign in and offer too, but a caller can't offer for them.
- Someone who hasn't heard two notices is phoned about one and then the other. Acknowledging one
  doesn't stop a call about the other.
- Everyone gets one try before anyone gets a second. After that, the notice with the earliest
  deadline goes first, and then the people who have no password. That includes anyone who hasn't
  used their invitation, expired or not. Ties go to the older notice, and then to whoever was put on
  the roll first. Setting a password doesn't take you off a list.
- Between equally busy volunteers, a call goes to whoever has been given the fewest on that notice,
  and then to whoever was put on the roll first.
- A call stays with its caller when another volunteer turns up, since they may be dialling it.
- Someone who didn't pick up waits for a different caller. If none is free after 15 minutes, the
  caller who missed them may be given them again.
- No caller is given the same person again within 15 minutes of missing them. That wait ends early
  if the person acknowledges or is reached about any notice, or their number changes. The miss then
  stops counting for other notices, but for its own a different caller is still preferred.
- A caller who has calls and records nothing for 20 minutes goes quiet, and loses them to the others.
- When the server starts, however short the outage was, each caller who has calls keeps them and
  their offer, and has a fresh 20 minutes. Someone who had gone quiet or handed back stays so. The
  15-minute waits and the deadlines go by the clock.
- If the server starts but can't save, as on a full disk, the fresh 20 minutes begin once it can.
- Handing calls back, or going quiet, withdraws your offer on every open notice. You can offer again.
- A caller can still record a call that has been handed on, as when the person rings back. If the
  person had already heard, that stands, and their reply is added, with no undo.
- A wrong number stops that notice's calls to the person, until the number is changed or a leader
  resumes them. A leader can also pause someone's calls. Either way they count as unreached.
- If the number has changed since a caller was last given the call, their "Wrong number" is recorded
  and treated as "No answer", and they're told that the person has a new number. A call that's given
  out because of the change comes after it. A leader who was never given the call stops the calls.
- Any edit to a number counts as a new number, even if it only changes the spacing, removes the
  number or puts back an earlier one.
- The caller or a leader can undo "reached", unless the person has since acknowledged on the page.
  Their missed calls then count again, apart from any recorded before they heard some other notice,
  or before their number last changed.
- After an undo, a reply that a caller had taken for the person may be someone else's. The leaders
  still see it, with a warning, and the person doesn't.
- A member may write 10 replies for any one person on a notice, whether for themselves or taken by
  phone. Each writer has their own 10, and those from undone calls count. A request with an eleventh
  is refused whole, and the text stays in the form.
- Once a member has recorded 10 missed calls to one person on a notice, another is accepted only
  when 15 minutes have passed since their last. That holds even if a new number has put the person
  back on their list.
- Leaders have neither of those limits. Whatever was saved before a limit applied stays, and counts.
- A notice's author counts as having heard. Another leader who acknowledges it is added to it.
- "The whole club" is whoever is on the roll when the notice is posted. A leader can add more later.
- Someone who leaves the club still counts as unreached on a notice that they hadn't heard. If
  they rejoin while it's open, any offer that they'd made to help stands again.
- An update closes the notice that it replaces, and goes to the same people, apart from any who have
  left. Everyone has to hear, and volunteer, afresh. It keeps no pause or wrong number, so those
  people are phoned again.
- A reply can't be recorded once its notice is closed or replaced. A caller who was typing one is
  shown their text, and has to pass it on some other way.
- A deadline has to be in the future. Once it passes, the notice is marked overdue and the calls go
  on. Only a leader closes a notice, and a closed one can't be reopened or acknowledged.
- A closing is refused if someone is unreached who wasn't when the leader pressed Close.
- Members who have an account or an invitation are emailed each notice. That doesn't count as hearing.
- No two people on the roll have the same name or email address, though they may share a phone.
  A member who tries to take a name is told if it's on the roll.
- A new invitation ends the earlier link, and keeps any role that the person was given.
- Times are shown in the reader's own time zone.
- Every button, number and sentence on the board is whole and within reach, without scrolling
  sideways, from 320 pixels wide and with text of up to 20 pixels. Your own name in the top bar is
  shortened if there's no room for it.

### Choosing who hears
- While the list of people holds text that hasn't been picked, "Post it" and "Add them" are refused.
  The form quotes the text, and keeps all that was entered. Spaces alone don't count, and switching
  to "The whole club" drops the text.
- A name that's typed with other accents or spacing still counts as whole, after any that matches
  exactly.
- The reason that Enter has picked nobody takes the list's place, until the next key. The other
  matches can still be picked by a click, or by an arrow and then Enter.
- Enter in the empty list picks nobody, unless an arrow has just chosen them.
- Enter in a field never sends a notice, an update or "Add people". In the message, it makes a new
  line.

### Households
- Each form for recording that someone was reached has a box, such as "I also spoke to Quin", for each
  other person at that number who was sent the notice and hasn't heard it. That includes those who
  are paused or have left. The boxes are in order of name, start unticked, and don't change while the
  form is open.
- Two numbers are the same if their digits are, once a leading "+64" is read as "0". So "+64 (0)3" has
  a zero too many. People who have no number don't share one.
- A member only has a box for someone whose call they've been given on that notice, now or earlier.
  Nor may a box give away a new number. So each of the two people has to be on the member's list, or
  have the number that they had when the member was last given their call. A house that's split
  between two callers is therefore rung twice, unless a leader records it.
- Everyone ticked is recorded as reached by that caller, at that time, even if a number has been
  edited since the form opened. A reply is only for the person whom the form is about, and so is a
  missed call.
- The form is saved whole or not at all. If anyone on it has heard meanwhile, that stands, and the
  rest is saved.
- The message that follows names just those who were newly recorded, and its "Undo" takes them all
  back. It passes over anyone who has since acknowledged, or whose call is no longer that member's to
  undo. If that leaves nobody, it says why. A leader can undo each one separately.

### Standing by
- You *check in* by offering to help, even as you post, by recording a call as reached or missed, or
  by pressing "I'm ready". One check-in covers all your notices. A request that's refused isn't one.
- A volunteer with nobody to call on any notice is *standing by* once their last check-in is 10
  minutes old. They keep their offers, and their board says so and has the button. That starts as
  soon as their last call is taken off their list, so they aren't given another in its place.
- "I'm ready" never renews an offer that has ended, or restarts a caller's 20 minutes.
- Someone standing by is *wanted* whenever pressing it would give them a call. Their board then says
  "Someone is waiting for a call.", and they're emailed "Can you make a call?", which names nobody.
  They get one such mail at most between check-ins, even if that one was dropped.
- An open notice's list of callers shows who is standing by, and who is wanted for any notice. Its
  warning that nobody is making calls also shows if someone is waiting and all its volunteers are
  standing by.

### Telling the leader
- These mails go to the notice's author, or to every leader and admin if the author has left or is
  no longer one. That includes a leader who has only been invited. Each gives the headline, how many
  have heard, up to ten names of the unreached, and a link to the leaders' screen. Those who are
  paused or have left are named last.
- "Calls have stopped" is sent once for each spell of 20 minutes or more in which some people are
  unreached and none of them is on any caller's list, even for other news. That leaves out those who
  are paused or have left, and counts a wrong or missing number.
- "Overdue" is sent once, if anyone is unreached as the deadline passes. A later undo doesn't send it.
- "Everyone has heard" is sent once for each spell in which that's true for 2 minutes.
- "Not everyone has heard" is sent when someone is unreached after that mail was sent, or may have
  been. It also goes to any other leader who was told. If it's dropped, or they aren't a leader just
  then, they're sent it when someone is next unreached while they're a leader.

### All of that mail
- It's sent within a minute of being due, if mail is working, and never counts as hearing.
- Its 2, 10 and 20 minutes go by the clock, even through an outage. A restart neither loses a mail
  nor makes it due again.
- A mail that's held up is dropped if it's no longer true, or its reader may no longer see it. It
  isn't passed on to anyone else. One that's still sent has the latest count and names.
- Nothing is sent about a closed or replaced notice, or to someone who has left.
