# Reviews

## 2027-01-09, at d1c9830

I read the code, and tried the built server with strangers and the wrong roles, repeated keys, a
handover raced against new deadlines, kills and restarts across a deadline, odd names, text, dates
and page cursors, and sections that tie. I also ran 5,000 pupils in shuffled classes, 50,000
messages with one deadline, and a million overdue deliveries. I found one bug, and no panic or lost
data.

### Bug: asking for another interruption cancels the one that's already authorized
1. Ann finishes a section in the lab. A message is sent for her, due in 20 minutes, and the lab
   collects it and doesn't settle it. She starts an hour's section in the gym.
2. Its sender asks to interrupt, and the principal authorizes that.
3. The sender changes the deadline to 30 minutes from now, and gets an `at_risk` notice. They ask
   again, as README.md tells them to, and get 200. The principal hasn't decided yet.
4. The lab returns the message, well before the first deadline.

**The right answer:** the gym is offered it as an interruption. NOTES.md says that an authorization
"stands until the deadline that it was given for". The gym is offered it if the sender doesn't ask
again.

**What it did:** the delivery went from `authorized` back to `requested`. The gym's poll had
`interruptions` 0, its bundle was empty, and the message was expected after both deadlines. Neither
the reply nor a notice said that the authorization was gone.

### For the owner to decide
I saw each of these. They follow README.md and NOTES.md, but could hurt someone.

An emergency that doesn't reach its pupil, and gives its sender no warning before the deadline:
- A proctor returns it because they can't find the pupil. It's still expected now, and isn't at
  risk. The pupil may be taken to be there just for a section that should have run two days ago.
- A late pupil is seated in a finished section, so everyone who last tested in it is taken to be
  back, even those who were in no room. An emergency for one of them interrupts the late pupil.
- The room's only proctor has been dismissed. It's still expected now, though only the office could
  collect it.
- It's for a room whose class has moved. It's offered to the empty room, and not to the class.

Others:
- A room has collected an emergency, and its pupil is then moved. The new room isn't offered it
  until the old one, which may be empty, returns it. The sender is warned.
- A dismissed sender's message misses its deadline, and nobody who works there is told.
- A sender puts a deadline off by a week after the principal has read their request. The decision is
  still accepted, and nothing in it or its reply gives the deadline that it now runs to.
- An authorized interruption still alerts a testing room after a later deadline has made it
  needless. So does an emergency whose deadline has passed.
- A class can't be moved into a room if one of them is listed as absent from its section, as someone
  who was still testing elsewhere would be. The whole move gets 409 `already_seated`.
- After two sections are swapped, the postponed one shows as `skipped`, and its pupils' messages are
  expected nowhere until it's planned again.
- A message that names both a pupil and a room reaches that pupil twice, if they're given it in one
  room and then go to the other.
- With 5,000 pupils in 200 rooms, and 50 sections each in shuffled classes, an emergency for every
  pupil took 12 to 15 seconds to reach the last room. A pause that was sent meanwhile waited up to 9
  seconds. With 2,000 pupils in 80 rooms and 20 sections each, it took under a second.

## 2027-01-09, again, at bcf2987

The code is as the last review found it, so its bug is still open. I looked elsewhere, and found one
more bug, and no panic or lost data. I tried:
- Removing sections that have run, and 160 random days of plans, starts, moves and removals, in
  which each pupil's room, stays and forecast had to agree with each room's poll.
- Data from three older builds (d012f58, 5be77b5 and 2800c3c), saved in the middle of a test, and
  going back to those builds, which refuse to start.
- A journal that's cut short, a linked data folder, two servers on one folder, and full memory.
- Misspelled, null and doubled fields, keys replayed after a dismissal, and 41 logins to an account.
- Halls of 500 in shuffled classes, 100 rooms polling at once, a bundle of 2,000 of the longest
  messages, and pages of notices that each name 5,000 pupils.
- A clock that's put back by an hour or a day. This was in scenario tests, and the rest was on the
  built server.

### Bug: removing a finished section loses its pupils, or sends their emergencies to an earlier room
1. The gym starts an hour's Math for Ann and Bo, who has 50% extra. `"standard_time"` finishes Ann,
   and Bo goes on.
2. Ann sits a quiz in the lab, which then finishes. An emergency is sent for her, due in 10 minutes.
   The lab is offered it, as it should be.
3. Before the lab collects it, the office clears the quiz away with
   `DELETE /rooms/lab/sections/quiz`, and gets 204.

**The right answer:** the lab is still offered it, and the gym isn't. NOTES.md says that pupils
"stay where they last tested, until 15 minutes after that section ends or another gets under way
there", and its rule 3 that a message goes to the room where the pupil is. It makes no exception for
a section that has been removed.

**What it did:** `GET /pupils/ann` put her back in the gym. The lab's poll had `ready` 0. The gym's
had `interruptions` 1, and its bundle had the emergency while Bo was testing. It was still expected
now and wasn't at risk, and its sender got no notice.

With no earlier section under way, the pupil is at once in no room. A message that the quiet room
was being offered is then taken from it, and is at risk. A kept break is lost too: removing a
section that had just finished, with `break_minutes` 20, brought the next one's `projected_start`
forward by that much.

### For the owner to decide
I saw each of these. README.md and NOTES.md don't rule them out, but they could hurt someone.
- A correction can be listed before what it corrects. "Take bus 12" was sent for a pupil, and then
  "everyone takes bus 14" for their room, with the same deadline. The bundle had bus 14 first, and
  it doesn't say when either was sent.
- Starting Friday's section by mistake skips all of that room's earlier ones. They stay `skipped`
  after it's finished, removed and planned again, so each has to be planned again too.
- Routes that take no body ignore one. A withdrawal with `{"rooms":["lab"]}` gets 204 and withdraws
  the message from the gym as well, and a pause that names one pupil is accepted as the whole
  section's. Other routes refuse a field that they don't know.
- Withdrawing a message that has been handed over gets 204, and it's listed as `is_withdrawn`. The
  room is never told, and nothing in the reply says that it was too late.
- A pupil who is moved from a paused section to an empty room has their clock running at once, while
  their class's stays stopped.
- Starting a section with everyone absent ends the stay of the class before it, though nobody is
  testing there. They're then in no room.
- Putting the machine's clock back changes the time of everyone who is testing. After an hour's step
  back, pupils who had worked for 20 minutes showed their full time.
- Messages are never removed, so memory fills in the end. An emergency from the office then gets
  507, though the principal's is accepted. With a limit of 200 MB, that took 700,000 deliveries.
