// What a terminal's prompt hooks report. An event may arrive more than once, and in any order.
import json { Json }

// Any program's JSON reader holds these numbers exactly.
pub const id_limit = 1 << 53

pub type Session = Int where 0 <= it < id_limit
pub type Number = Int where 1 <= it < id_limit

// Each terminal draws a session at random, and numbers its commands from 1.
pub data Id { session: Session, number: Number }

// The folder and the text are in the form of `system.decode_file_name`, so they can hold any bytes.
pub data Command { id: Id, at: Moment, folder: Text, text: Text }

pub data Exit { id: Id, status: u8 }

pub type Event = started(Command) | finished(Exit)

pub Event is Json { is_saved = true }
