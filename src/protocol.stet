// A connection carries one request and its reply, each as a line of JSON.
import json { Json }
import ./events { Event, Session }
import ./history { Run }

pub type Request = record(Event) | list(Listing)

pub data Listing { session: Session?, limit: Size }

pub type Reply = recorded | runs(List<Run>) | failed(Text)

pub Request is Json
pub Reply is Json

pub const max_request_bytes = 64 << 20
