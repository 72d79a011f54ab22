// Carries out a call. Its long work runs on helper threads, so the server goes on answering.
import codec
import cores
import json
import shared_state
import tasks
import ./archive { Client, Shelf }
import ./arrangement { Arrangement }
import ./extra { Answer, Question }
import ./protocol { Done, EndReason, Fit, Found, Pack, Refusal, Reply, Request, Room, Show }
import ./quota { Quota }
import ./report
import ./search { Search }
import ./session { Calls }

// A search makes its tries in turns, and after each it looks at the time and at what it has found.
const usual_turn = 50ms
const shortest_turn = 20ms  // This also limits how often a client is sent an arrangement.
const max_tries_in_turn = 128

// Returns the call's last reply, as a line.
pub fn carry_out(request: Request, client: Client) -> Frozen<Text> fails Refusal {
  _slot = Quota.take_slot(client, request.kind())
    else fail Refusal { id: request.id(), code: :busy, message: "this address has too many calls" }

  match request {
    :pack(pack) => Frozen.of(Reply.done(search_for(pack, client)).line())
    :fit(fit) => Frozen.of(Reply.room(find_room(fit, client)).line())
    :show(show) => show_handle(show)
    :stop(_) => panic("a stop isn't a call")
  }
}

// A search, and the handle of the last arrangement that it sent.
type Progress { search: Search, handle: Text? = none }

fn search_for(request: Pack, client: Client) -> Done {
  var progress = Progress { search: Search.new(request.order, request.seed) }
  reason = run_search(request, client, edit progress)
  Done { id: request.id, reason, tries: progress.search.tries, handle: progress.handle }
}

// The time is only looked at between turns, so there's a first arrangement however long that takes.
fn run_search(request: Pack, client: Client, edit progress: Progress) -> EndReason {
  deadline = Clock.monotonic() + Duration.from_seconds(request.seconds)
  var batch = 1
  loop {
    tries = if request.tries is some(limit) {
      min(batch, limit - progress.search.tries)
    } else {
      batch
    }

    duration = take_turn(request.id, client, edit progress, tries) else return :stopped
    if progress.search.tries == request.tries { return :out_of_tries }
    if Clock.monotonic() >= deadline { return :out_of_time }
    if duration < shortest_turn and tasks.sleep(shortest_turn - duration) is not :woke {
      return :stopped
    }

    batch = (tries * usual_turn.micros() / max(duration.micros(), 1)).clamp(1, max_tries_in_turn)
  }
}

// Makes some tries, and sends the result if it's better. Returns how long the tries took, or none
// if the call is canceled.
fn take_turn(id: Str, client: Client, edit progress: Progress, tries: Int) -> Duration? {
  start = Clock.monotonic()
  next = try cores.compute(() => progress.search.after(tries))
  duration = Clock.monotonic() - start
  if progress.handle is none or next.score > progress.search.score {
    handle = new_handle()
    (best, line) = try cores.compute(() => {
      found = Frozen.of(next.best())
      (found, describe(id, handle, found))
    })

    if progress.handle is some(previous) {
      shared_state.change(Shelf, (shelf, _) => shelf.mark_superseded(previous))
    }

    archive.shelve(handle, best, client)
    shared_state.change(Calls, (session, tx) => session.offer(edit tx, id, line))
    progress.handle = handle
  }

  progress.search = next
  duration
}

// An arrangement never changes once it has a handle, so a question needn't wait for its search.
fn find_room(request: Fit, client: Client) -> Room fails Refusal {
  before = look_up(request.id, request.handle)
  question = Question { piece: request.piece, cartons: request.cartons, up_to: request.up_to }
  computed = cores.compute(() => extra.find_room(before, question)) catch e {
    fail Refusal { id: request.id, code: :bad_request, message: e.reason }
  }

  Answer { arrangement: fuller, extra: by_container, is_at_limit } =
    take (computed else stopped(request.id))
  var handle: Text = request.handle
  if by_container.sum() > 0 {
    handle = new_handle()
    archive.shelve(handle, Frozen.of(fuller), client)
  }

  Room { id: request.id, extra: by_container.sum(), by_container, is_at_limit, handle }
}

fn show_handle(request: Show) -> Frozen<Text> fails Refusal {
  claim if succeeds {
    any archive.fetch(handle) returned some(kept) {
      handle == request.handle and shows(result.value, request.id, handle, kept)
    }
  }

  found = look_up(request.id, request.handle)
  cores.compute(() => describe(request.id, request.handle, found)) else stopped(request.id)
}

// Whoever has a handle may use it, so it mustn't be guessed.
fn new_handle() -> Text { codec.hex(Random.bytes(16)) }

fn look_up(id: Str, handle: Str) -> Frozen<Arrangement> fails Refusal {
  archive.fetch(handle) else fail Refusal {
    id,
    code: :unknown_handle,
    message: "this handle is wrong, or was forgotten",
  }
}

fn describe(id: Str, handle: Str, found: Arrangement) -> Frozen<Text> {
  claim shows(result.value, id, handle, found)

  Frozen.of(Reply.arrangement(Found { id, handle, arrangement: report.of(found) }).line())
}

fn stopped(id: Str) -> never fails Refusal {
  fail Refusal { id, code: :stopped, message: "the call was stopped" }
}

// What a client reads in a line.

spec fn shows(line: Str, id: Str, handle: Str, arrangement: Arrangement) -> Bool {
  any reply: Reply {
    json.means(line, reply)
      and reply is :arrangement(found)
      and found.id == id
      and found.handle == handle
      and report.describes(found.arrangement, arrangement)
  }
}
