// Carries out a call. Its long work runs on helper threads, so the server goes on answering.
import cores
import semaphore { Semaphore }
import shared_state
import tasks
import ./protocol { Done, EndReason, Found, Pack, Reply }
import ./report
import ./search { Search }
import ./session { Calls }

// Searches take turns on the helper threads.
pub shared port Turns = Semaphore

// One thread is left free of searches, for questions.
pub fn new_turns() -> Semaphore { Semaphore.new(max(cores.count() - 1, 1)) }

const usual_turn = 50ms
const shortest_turn = 20ms  // This also limits how often a client is sent an arrangement.
const max_tries_in_turn = 128

// Sends each better arrangement, and returns the call's last reply.
pub fn pack(request: Pack) -> Reply {
  var search = Search.new(request.order, request.seed)
  reason = run_search(request, edit search)
  :done(Done { id: request.id, reason, tries: search.tries })
}

// The time is only looked at between turns, so there's a first arrangement however long that takes.
fn run_search(request: Pack, edit search: Search) -> EndReason {
  deadline = Clock.monotonic() + Duration.from_seconds(request.seconds)
  var batch = 1
  loop {
    tries = if request.tries is some(limit) { min(batch, limit - search.tries) } else { batch }
    took = semaphore.with_permit(
      Turns,
      () => take_turn(request.id, edit search, tries),
    ) catch tasks.CancelReason(_) {
      none
    }

    duration = took else return :stopped
    if search.tries == request.tries { return :out_of_tries }
    if Clock.monotonic() >= deadline { return :out_of_time }
    if duration < shortest_turn and tasks.sleep(shortest_turn - duration) is not :woke {
      return :stopped
    }

    batch = (tries * usual_turn.micros() / max(duration.micros(), 1)).clamp(1, max_tries_in_turn)
  }
}

// Returns how long the tries took, or none if the call is canceled.
fn take_turn(id: Str, edit search: Search, tries: Int) -> Duration? {
  start = Clock.monotonic()
  next = try cores.compute(() => search.after(tries))
  duration = Clock.monotonic() - start
  if search.tries == 0 or next.score > search.score {
    line = try cores.compute(() => {
      Frozen.of(Reply.arrangement(Found { id, arrangement: report.of(next.best()) }).line())
    })

    shared_state.change(Calls, (session, tx) => session.offer(edit tx, id, line))
  }

  search = next
  duration
}
