// Serves the shoes, over UDP. A batch is acknowledged only once it's on disk.
import error
import net
import tasks
import server/rules
import server/saved_state
import ./datagrams
import ./reports { Batch, WalkName }
import ./state { database, Refusal, State }

const max_datagram_size = 1_472  // This fills one Ethernet frame.
const run_numbers = 1 << 32

data Datagram { sender: net.Peer, bytes: List<u8> }

// The clock that the shoes check theirs against. It's the steady one, since the date can be set
// back. That starts again with the program, so each run has its own number.
type Stopwatch { first_run: Int, started: MonotonicTime, start_date: Moment }

fn Stopwatch.new() -> Stopwatch {
  Stopwatch {
    first_run: Random.below(run_numbers),
    started: Clock.monotonic(),
    start_date: Clock.now(),
  }
}

// Returns the run and the time. The steady clock may stand still while a laptop sleeps, so it
// counts as a new run whenever it has slipped against the date.
fn Stopwatch.read(self) -> (Int, Int) {
  elapsed = Clock.monotonic() - @started
  slip = Clock.now() - @start_date - elapsed
  slipped_seconds = (slip.ms() + 500).floor_div(1_000)
  ((@first_run + slipped_seconds).floor_mod(run_numbers), elapsed.micros())
}

// Gives each datagram a task of its own, until it's canceled or the socket fails.
pub fn serve(socket: net.Socket) {
  stopwatch = Stopwatch()
  tasks.workers<Datagram>(
    limits: tasks.request_limits,
    () => next_datagram(socket),
    datagram => {
      reply = respond(datagram.bytes, stopwatch) else return

      // A shoe that gets no reply sends its datagram again.
      _ = Udp.reply(socket, datagram.sender, "{reply}\n")
    },
  )
}

fn next_datagram(socket: net.Socket) -> tasks.Next<Datagram> {
  var bytes = List<u8>()
  match Udp.receive(socket, edit bytes, max_datagram_size) {
    :ok(_, sender) => :ok(Datagram { sender, bytes })
    :refused | :timed_out => :not_yet
    :closed | :canceled | :malformed => :done
  }
}

fn respond(datagram: [u8], stopwatch: Stopwatch) -> Text? {
  match try datagrams.parse(datagram) {
    :time(sent) => {
      (run, answer) = stopwatch.read()
      "TIME {sent} {run} {answer}"
    }
    :batch(serial, batch) => save(serial, batch)
    :malformed(serial) => "ERR {serial} bad"
  }
}

fn save(serial: Int, batch: Batch) -> Text {
  // A batch is acknowledged just when the store has said that it's on disk.
  claim result.starts_with("OK") == saved_state.Database.change returned _
  claim if result.starts_with("OK") { State.record(batch: batch) returned _ }

  database.change(rules.no_caller(), (state, tx) => {
    // No walk is dropped, even to make room for another.
    claim if succeeds {
      every name: WalkName {
        (old state).walks.row(name) is none or state.walks.row(name) is not none
      }
    }

    state.record(batch, tx.now)
  }) catch e {
    match e {
      Refusal(refusal) => return "ERR {serial} {refusal.name}"
      error.Error(failure) => {
        Log.line("can't save a batch: {failure}")
        return "ERR {serial} down"
      }
    }
  }

  "OK {serial}"
}
