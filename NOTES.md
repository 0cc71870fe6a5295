# Notes

## Open questions
None.

## Rules that must always hold
1. Nothing reaches a room while anyone there is still testing, except an emergency or an
   interruption that the principal has authorized. That includes a late, moved or reopened pupil.
2. Only the principal authorizes an interruption, and only one that the sender asked for.
3. A pupil's message goes to the room where the pupil is, and is handed over once.
4. No message passes its deadline without its sender being told. That goes for each deadline that
   it's given, unless it's changed before it comes.
5. When a delay puts a deadline out of reach, the sender is warned without waiting for it to pass.
6. A proctor sees and records things only for their own rooms.
7. Whatever the service has acknowledged survives a crash.
8. Nobody is taken to be waiting for a section once they, or its room, have started one planned for
   later. The exception is a section that's planned, or planned again, after that one is removed.
9. If no room can be given an emergency whose deadline is still to come, its sender is warned.
10. The school always has a principal who hasn't been dismissed.
11. A move or an undone finish never gives a pupil time, or takes any away.
12. Calling standard time never finishes a pupil who came late or has moved.
13. Only its sender changes a message's deadline.
14. Changing a deadline never gives anyone the message a second time.
15. If a room can't find the pupil for an emergency that's still due, its sender is warned.
16. Removing a finished section never changes where anyone is.
17. Asking for an interruption never takes away one that's authorized.
18. A removed section never passes over one that's planned, or planned again, after its removal.

## Other rules
- Proctors record only what happens in a section, so between sections we go by the timetable. A
  proctor who can't find a pupil returns the message, and is offered it again for as long as the
  pupil is taken to be there.
- A pupil is in their next section's room from 5 minutes before its planned start, unless they're
  still testing. Before that they stay where they last tested, until 15 minutes after that section
  ends or another gets under way there, even by a move. Otherwise they're in no room, and even an
  emergency waits for them.
- If a section runs again once that stay is over, only the pupils who are seated or reopened come
  back. The others don't return while it runs, or when it finishes again. If it runs again sooner,
  they stay, like anyone who finishes early.
- While a pupil's next room is testing another class, they stay where they last tested, for as long
  as they would with nowhere else to be. After that, or if they came from no room, they wait at the
  next one. If it's quiet between two classes they're there, and go back when the second starts.
- A section is projected to start at its planned time, or once its room and all who are due at it
  have finished what comes before and had that section's `break_minutes`, which is 0 unless given.
  Planning it again keeps those if they're left out.
- A section that's overdue and isn't skipped holds up its room's later sections, and those of the
  pupils who are due at it.
- A pupil who is absent from a section hasn't started it until they're seated, though its room has.
  Of two sections planned for the same time, neither is the later.
- A move makes no difference to who is due at any section. The pupil has still started the one that
  they began, and not the one that they join. A room hasn't started one that a move opened.
- Removing a finished section frees its id and its place in the limits. Stays, forecasts and
  projected starts go on as if it were still there. Its stays and kept break count even for sections
  that are planned afterward.
- A removal makes nobody due again. Each section that it had passed over stays so until that one is
  planned again, even unchanged, and a refused plan doesn't count. A started section that's still
  listed passes over earlier ones, whenever they were planned.
- A section can be removed even when memory is full. If it was planned by an older build, that can
  still get 507 when about 50 of its pupils have never had one removed, nor a new one since.
  Planning a skipped one again then can get 507 too, if its pupils' other sections are most of a
  very large school's.
- A seat shows as `expected` until its section starts, even if its pupil is no longer due. A start
  sets them testing too, unless they're listed as absent.
- A pause isn't a break. The papers are still open, so a paused room is still testing. A pause ends
  when its section finishes, so the time from then until it's reopened counts as worked.
- A paused section is expected to resume at once. One that overruns is expected to overrun by as
  much again, up to 15 minutes.
- A forecast counts on a coming break only if the recipient has 2 minutes of it. A room that's quiet
  now is expected to collect now, so a proctor who never collects causes a miss with no warning.
- A room has one section under way at a time. A section can't start while one of its pupils is
  testing elsewhere, unless they're listed as absent. A start is final.
- Each pupil has their own clock, which a pause stops for everyone in that section. A late pupil has
  their full time from when they're seated. For one who is reopened, the time since their finish
  counts as worked, except while the section was paused.
- A section that finished before pupils had their own clocks didn't save how long it ran. If a pupil
  is reopened in one, it's taken to have run from its planned start, with no pause.
- A pupil who moves keeps the time that they've worked, and the minutes and kept break of the
  section that they began. The room that they join keeps its own section's break.
- A pupil who moves back to a seat has still moved, and one who came late is still late once they're
  reopened. A `moved` seat counts toward the limits on a section's pupils and a pupil's sections.
- A change to a pupil's extra time applies at once, even in a section that's under way.
- A message for a group goes to those who are in it when it's sent. Its deadline has to be in the
  future, and a handover counts from when it's recorded.
- A message is still wanted after its deadline. Its sender is told, and it goes out marked as late
  unless they withdraw it.
- A new deadline gets its own `at_risk` and `missed` notices, whatever the old one had. If the old
  one has passed, its miss is still reported. Giving the same deadline again changes nothing.
- Anyone in the office may declare an emergency, without the principal. It's recorded under their
  name.
- An open emergency is at risk whenever its pupil is in no room, or in another than the one that
  holds it, however far off its deadline is. It never lapses, so it can interrupt a test long after
  its deadline unless it's withdrawn.
- An open emergency is also at risk while its pupil or room is taken to be where it was last
  returned, even once it's collected again, and even if the pupil left and came back. It's still
  offered and expected there. Returning any other message puts nothing at risk.
- A returned emergency's warning comes with the usual review. If its pupil is taken to be in another
  room that's offered it by then, there's no notice.
- A warning comes within about 10 seconds, or 30 if over 20,000 deliveries slip at once, and again
  if the delivery recovers and then slips.
- A notice is all that tells a sender, and no mail is sent. If a sender is dismissed, nobody reads
  their notices or can ask to interrupt for them until they're added to the office again, though the
  office can still see how each message stands. As a proctor, they can do neither.
- An interruption covers just the deliveries that the principal names, and lapses at the earliest
  deadline that the message has had since then. The sender may ask again after a refusal, or if it
  lapses too soon for a new deadline. The principal is shown when it would arrive if they declined.
- A delivery that has been handed over or withdrawn never shows as `lapsed`. If a new request was
  waiting then, it keeps the `urgency` that it showed.
- A later deadline neither extends nor revives an authorization. It stands until the deadline that
  it was given for, even if it's no longer needed.
- A request to interrupt outlasts a change of deadline, and the principal sees it with the new one,
  even if the old one had passed with no decision.
- A decision leaves out any named delivery of its message that has been handed over, from its reply
  and its notice. If none is left, it gets 409 `not_requested` and sends no notice.
- A bundle lists emergencies first, then interruptions, then the rest, each by deadline. Messages
  that tie are in the order in which they were sent, even if the clock was put back between them.
- What was collected and not settled comes again, marked `is_repeat`. If its pupil has left, it's
  listed in `to_settle` instead, with no text, and during testing only if it may interrupt.
- What a room has collected stays with it until its proctor or the office settles it, since offering
  it in the next room could hand it over twice. That goes for an emergency or an authorized
  interruption too. Its sender is warned if it's at risk.
- A withdrawn message that a room has collected may have been read out, so it stays open until the
  room settles it. Until then an emergency or an authorized interruption still alerts the room,
  marked `is_withdrawn`, and its sender can still get `at_risk` and `missed`.
- Ids are 1 to 40 lower-case letters, digits, `-` or `_`. Rooms, pupils and messages are never
  removed.
- Someone who forgets their password is dismissed and added again. A name always means the same
  person, so they get back their messages and notices, but not their rooms or their old role.
- An interruption that a principal has authorized stands if they're dismissed.
- A school has at most 500 rooms, 5,000 pupils and 10,000 sections. A room has at most 100 sections
  and 20 proctors, and a pupil 50 sections, 20 groups and 300% extra time. A section has at most 500
  pupils, 600 minutes and a kept break of 120.
- A message has at most 2,000 bytes, and a bundle 2,000 deliveries. At most 50,000 deliveries can be
  waiting for their deadlines, but an emergency is never refused for that. An overdue message's open
  deliveries count again when it gets a new deadline, so that can get 409 `too_many` too.
