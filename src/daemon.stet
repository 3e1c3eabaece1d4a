// The event loop. It owns the history, and carries out one request at a time.
import conns { Conns }
import error
import io
import json
import net
import sockets
import tasks
import ./fingerprints
import ./home { Home }
import ./protocol { Reply, Request }
import ./ranking
import ./search
import ./store { Store }

const connection_limits = conns.Limits {
  max_unsent_bytes: 0,  // A connection gets one reply, which may be of any size.
  max_connections: 512,
  idle_timeout: 1m,
  write_timeout: 1m,
}

// How often the spool is emptied if nobody asks a question.
const sweep_interval = 10s

type Daemon {
  store: Store,
  connections: Conns<Int>,
  next_key: Int = 0,
  // What has arrived on each connection that hasn't been answered.
  received: Map<Int, List<u8>> = Map(),
}

// Answers requests until SIGTERM or SIGINT.
pub fn serve(place: Home) {
  // Only the connections that are added here are ever read or answered.
  claim before Conns<Int>.add(_, _, connection) { last home.is_same_user(connection) returned true }

  // The system releases the lock however this process ends, so it's never left stale.
  _lock = io.lock(place.lock(), 0s) catch io.Error { reason: :busy, .. } {
    fail error.other("a daemon is already running")
  }

  var daemon = Daemon { store: Store.open(place), connections: Conns<Int>.new(connection_limits) }
  listener = net.listen_at(place.socket())
  _ = sockets.until_signal([:int, :term], 30s, () => daemon.run(listener))
}

fn Daemon.run(edit self, listener: net.Conn) {
  var next_sweep = Clock.monotonic() + sweep_interval
  while not tasks.is_canceled() {
    tasks.limit_waits(next_sweep - Clock.monotonic(), () => @connections.wait_and_accept([
      listener.id(),
    ]))

    // A signal lets the requests that have arrived finish.
    tasks.uncanceled(forever, () => {
      while @connections.next() is some(event) { @handle(event) }
      if Clock.monotonic() >= next_sweep {
        @store.catch_up() catch e { Log.line("can't read the history: {e}") }
        next_sweep = Clock.monotonic() + sweep_interval
      }
    })
  }
}

fn Daemon.handle(edit self, take event: conns.Event<Int>) {
  match take event {
    :accepted(connection, _) => @accept(connection)
    :data(key, bytes) => @receive(key, bytes)
    :read_closed(key) => @connections.close(key)
    :closed(key, _) => _ = @received.swap_remove(key)
    :writable(_) => {}
  }
}

fn Daemon.accept(edit self, take connection: net.Conn) {
  if not home.is_same_user(connection) { return }
  @next_key += 1
  if @connections.add(@next_key, connection) { @received[@next_key] = [] }
}

fn Daemon.receive(edit self, key: Int, bytes: [u8]) {
  edit line = @received.get(key) else return
  (piece, rest) = bytes.cut('\n')
  line.extend(piece)

  reply: Reply = if line.size > protocol.max_request_bytes {
    :failed("the request is too long")
  } else if rest is none {
    return
  } else if line.utf8() is some(text) and json.try_decode<Request>(text) is some(request) {
    @answer(request) catch e {
      Log.line("a request failed: {e}")
      :failed("{e}")
    }
  } else {
    // The reason isn't given, since it could quote a command.
    :failed("the request is unreadable")
  }

  _ = @received.swap_remove(key)
  _ = @connections.send(key, "{json.encode(reply)}\n")  // The client may have given up and left.
  @connections.close(key)
}

fn Daemon.answer(edit self, request: Request) -> Reply {
  // Nothing is confirmed until the store has done it.
  claim if succeeds and result is :recorded {
    request is :record(event) and any Store.record(_, arrived) returned _ { arrived.has(event) }
  }

  claim if succeeds and result is :forgot(_) {
    request is :forget(secret) and Store.forget(_, secret) returned _
  }

  claim if succeeds and result is :allowed {
    request is :allow(secret) and Store.allow(_, secret) returned true
  }

  // An answer covers everything that the hooks have handed over, by either way.
  if request is not :record(_) { @store.catch_up() }

  match request {
    :record(event) => {
      @store.record([event])
      :recorded
    }
    :suggest(query) => :suggestions(ranking.suggest(@store.history, query))
    :search(wanted) => :hits(search.find(@store.history, wanted))
    :has(text) => :has(@store.history.is_recorded(text))
    :list(listing) => :runs(@store.history.latest_runs(listing.session, listing.limit))
    :sessions => :sessions(@store.history.sessions())
    :forget(secret) => :forgot(@store.forget(secret))
    :allow(secret) => if @store.allow(secret) {
      :allowed
    } else {
      :failed("that text isn't forgotten")
    }
    :last_allow => :last_allow(fingerprints.last_allow(@store.history.fingerprints))
  }
}
