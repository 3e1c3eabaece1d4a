// A connection carries one request and its reply, each as a line of JSON.
import json { Json }
import ./events { AllowNumber, Event, Session }
import ./fingerprints { Secret }
import ./history { Run, SessionSummary }
import ./ranking { Query }
import ./search { Hit, Search }

pub type Request =
  | record(Event)
  | suggest(Query)
  | search(Search)
  | has(Text)
  | list(Listing)
  | sessions
  | forget(Secret)
  | allow(Secret)
  | last_allow

pub data Listing { session: Session?, limit: Size }

pub type Reply =
  | recorded
  | suggestions(List<Text>)
  | hits(List<Hit>)
  | has(Bool)
  | runs(List<Run>)
  | sessions(List<SessionSummary>)
  | forgot(commands: Int)
  | allowed
  | last_allow(AllowNumber?)
  | failed(Text)

pub Request is Json
pub Reply is Json

pub const max_request_bytes = 64 << 20
