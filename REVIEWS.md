# Reviews

## 2027-01-09, at d1c9830

I read the code, and tried the built server with strangers and the wrong roles, repeated keys, a
handover raced against new deadlines, kills and restarts across a deadline, odd names, text, dates
and page cursors, and sections that tie. I also ran 5,000 pupils in shuffled classes, 50,000
messages with one deadline, and a million overdue deliveries. I found one bug, and no panic or lost
data.

### Bug: asking for another interruption cancels the one that's already authorized
1. Ann finishes a section in the lab. A message is sent for her, due in 20 minutes, and the lab
   collects it and doesn't settle it. She starts an hour's section in the gym.
2. Its sender asks to interrupt, and the principal authorizes that.
3. The sender changes the deadline to 30 minutes from now, and gets an `at_risk` notice. They ask
   again, as README.md tells them to, and get 200. The principal hasn't decided yet.
4. The lab returns the message, well before the first deadline.

**The right answer:** the gym is offered it as an interruption. NOTES.md says that an authorization
"stands until the deadline that it was given for". The gym is offered it if the sender doesn't ask
again.

**What it did:** the delivery went from `authorized` back to `requested`. The gym's poll had
`interruptions` 0, its bundle was empty, and the message was expected after both deadlines. Neither
the reply nor a notice said that the authorization was gone.

### For the owner to decide
I saw each of these. They follow README.md and NOTES.md, but could hurt someone.

An emergency that doesn't reach its pupil, and gives its sender no warning before the deadline:
- A proctor returns it because they can't find the pupil. It's still expected now, and isn't at
  risk. The pupil may be taken to be there just for a section that should have run two days ago.
- A late pupil is seated in a finished section, so everyone who last tested in it is taken to be
  back, even those who were in no room. An emergency for one of them interrupts the late pupil.
- The room's only proctor has been dismissed. It's still expected now, though only the office could
  collect it.
- It's for a room whose class has moved. It's offered to the empty room, and not to the class.

Others:
- A room has collected an emergency, and its pupil is then moved. The new room isn't offered it
  until the old one, which may be empty, returns it. The sender is warned.
- A dismissed sender's message misses its deadline, and nobody who works there is told.
- A sender puts a deadline off by a week after the principal has read their request. The decision is
  still accepted, and nothing in it or its reply gives the deadline that it now runs to.
- An authorized interruption still alerts a testing room after a later deadline has made it
  needless. So does an emergency whose deadline has passed.
- A class can't be moved into a room if one of them is listed as absent from its section, as someone
  who was still testing elsewhere would be. The whole move gets 409 `already_seated`.
- After two sections are swapped, the postponed one shows as `skipped`, and its pupils' messages are
  expected nowhere until it's planned again.
- A message that names both a pupil and a room reaches that pupil twice, if they're given it in one
  room and then go to the other.
- With 5,000 pupils in 200 rooms, and 50 sections each in shuffled classes, an emergency for every
  pupil took 12 to 15 seconds to reach the last room. A pause that was sent meanwhile waited up to 9
  seconds. With 2,000 pupils in 80 rooms and 20 sections each, it took under a second.
