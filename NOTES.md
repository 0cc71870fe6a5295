# Notes

## Open questions
- **Is a pause a break?** We say no. The papers are still open, so a paused room is still testing.
- **Is a message still wanted after its deadline?** We say yes. Its sender is told, and it goes out
  marked as late unless they withdraw it.
- **Who may declare an emergency?** Anyone in the office, without the principal. It's recorded under
  their name.
- **What if a proctor collects a pupil's message and never says what became of it?** It stays with
  that room until the proctor or the office settles it, since offering it in the next room could
  hand it over twice. Its sender is warned if that puts the deadline at risk.

## Rules that must always hold
1. Nothing reaches a room while anyone there is still testing, except an emergency or an
   interruption that the principal has authorized.
2. Only the principal authorizes an interruption, and only one that the sender asked for.
3. A pupil's message goes to the room where the pupil is, and is handed over once.
4. No message passes its deadline without its sender being told.
5. When a delay puts a deadline out of reach, the sender is warned without waiting for it to pass.
6. A proctor sees and records things only for their own rooms.
7. Whatever the service has acknowledged survives a crash.
