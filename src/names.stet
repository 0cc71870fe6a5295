// The plain values that the office enters.

const id_bytes = ascii_set_where(c => c is 'a'..='z' | '0'..='9' | '-' | '_')

// Identifies a room, a section, a pupil or a group. It has no capitals, so that one thing can't be
// entered twice under two spellings.
pub type Id = Text
  where 1 <= it.size <= 40 and it.skip(0, id_bytes) == it.size,
    "must be 1 to 40 lower-case letters, digits, - or _"

pub type Name = Text where 1 <= it.size <= 200

// A time in the years 2000 to 2999, so that whatever is projected from it can be written as a date.
pub type Time = Moment
  where 946_684_800 <= it.seconds() < 32_503_680_000, "must be in the years 2000 to 2999"
