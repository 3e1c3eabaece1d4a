// What a terminal's prompt hooks report. An event may arrive more than once, and in any order.
import json { Json }

// Any program's JSON reader holds these numbers exactly.
pub const id_limit = 1 << 53

pub type Session = Int where 0 <= it < id_limit
pub type Number = Int where 1 <= it < id_limit

// Each terminal draws a session at random, and numbers its commands from 1.
pub data Id { session: Session, number: Number }

// Each `allow` of a forgotten text gets the next number. These tell which commands came after one,
// which a clock that can be set back wouldn't.
pub type AllowNumber = Int where 1 <= it < id_limit

// The folder and the text are in the form of `system.decode_file_name`, so they can hold any bytes.
pub data Command {
  id: Id,
  at: Moment,
  folder: Text,
  text: Text,
  // The latest `allow` when it began, if there had been one.
  last_allow: AllowNumber? = none,
}

pub data Exit { id: Id, status: u8 }

pub type Event = started(Command) | finished(Exit)

pub Event is Json { is_saved = true }
