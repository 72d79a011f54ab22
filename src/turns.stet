// Runs the search of one `pack` call: it makes tries in turns, sends each better arrangement, and
// ends with the top-up. The tries themselves are in search.stet, which knows nothing of the time.
import cores
import shared_state
import tasks
import ./archive { Client, Shelf }
import ./arrangement { Arrangement }
import ./protocol { Done, EndReason, Pack, describe, shows }
import ./ranking { is_better, is_score_of }
import ./search { Search }
import ./session { Calls, Session }

// A search makes its tries in turns, and after each it looks at what it has found.
const usual_turn = 50ms
const shortest_turn = 20ms  // This also limits how often a client is sent an arrangement.
const max_tries_in_turn = 128

// A search, and the last arrangement that it sent.
type Progress { search: Search, client: Client, sent: Sent? = none }

data Sent { handle: Text, arrangement: Frozen<Arrangement> }

// However long ago it was sent, a search's newest arrangement is still wanted.
fn Progress.renew_handle(self) {
  if @sent is some(sent) { archive.renew(sent.handle, sent.arrangement, @client) }
}

fn Progress.done(self, id: Str, reason: EndReason) -> Done {
  @renew_handle()
  Done { id, reason, tries: @search.tries, handle: @sent?.handle }
}

// There's a first arrangement however long that takes. A later turn is dropped when the time is up.
pub fn search_for(request: Pack, client: Client) -> Done {
  // Each arrangement is of this order, and is better than the one before.
  claim before archive.shelve(_, next) {
    identical(next.order, request.order)
      and (not archive.shelve called
        or (last archive.shelve(_, previous) returned _ and is_better(next, previous)))
  }

  // Each is sent once, with the handle that it's kept under.
  claim before send(call, line) {
    call == request.id
      and send.calls.size + 1 == archive.shelve.calls.size
      and last archive.shelve(handle, kept) returned _
      and shows(line.value, call, handle, kept)
  }

  claim if succeeds { send.calls.size == archive.shelve.calls.size }
  claim never uses Session.offer except [send]

  // A handle only comes back with the arrangement that it was given for.
  claim before archive.renew(handle, again) {
    last archive.shelve(given, kept) returned _ and given == handle and identical(again, kept)
  }

  // However its time or tries run out, the last arrangement is as good as the topped-up one.
  claim if result.reason is not :stopped {
    last top_up returned some(topped)
      and last archive.shelve(_, kept) returned _
      and is_score_of(topped.score, kept)
  }

  claim result.id == request.id
  claim if result.handle is some(handle) {
    last archive.shelve(given) returned _ and given == handle
  } else {
    result.reason is :stopped and not archive.shelve called
  }

  id = request.id
  var progress = Progress { search: Search.new(request.order, request.seed), client }
  deadline = Clock.monotonic() + Duration.from_seconds(request.seconds)
  var batch = 1
  loop {
    invariant identical(progress.search.order, request.order) and is_up_to_date(progress)

    tries = if request.tries is some(limit) {
      min(batch, limit - progress.search.tries)
    } else {
      batch
    }

    is_first = progress.sent is none
    time_left = if is_first { forever } else { deadline - Clock.monotonic() }
    duration = take_turn(id, edit progress, tries, time_left) else {
      if is_first or tasks.is_canceled() { return progress.done(id, :stopped) }
      return finish(id, edit progress, :out_of_time)
    }

    if progress.search.tries == request.tries { return finish(id, edit progress, :out_of_tries) }
    if Clock.monotonic() >= deadline { return finish(id, edit progress, :out_of_time) }
    if duration < shortest_turn and tasks.sleep(shortest_turn - duration) is not :woke {
      return progress.done(id, :stopped)
    }

    batch = (tries * usual_turn.micros() / max(duration.micros(), 1)).clamp(1, max_tries_in_turn)
  }
}

// Makes some tries, and sends the result if it's better. Returns how long the tries took, or none
// if the call is canceled or the time runs out.
fn take_turn(id: Str, edit progress: Progress, tries: Int, time_left: Duration) -> Duration? {
  start = Clock.monotonic()
  next = try advance(progress.search, tries, time_left)
  duration = Clock.monotonic() - start
  if move_on(id, edit progress, next) { duration } else { none }
}

// Ends a search that wasn't stopped, by loading whatever `fit` would find room for. Only a stop
// cuts that short.
fn finish(id: Str, edit progress: Progress, reason: EndReason) -> Done {
  next = top_up(progress.search) else return progress.done(id, :stopped)
  is_finished = move_on(id, edit progress, next)
  progress.done(id, if is_finished { reason } else { :stopped })
}

// Sends `next`'s arrangement if it's better. Returns false if the call is canceled first.
fn move_on(id: Str, edit progress: Progress, take next: Search) -> Bool {
  if progress.sent is none or next.score > progress.search.score {
    handle = archive.new_handle()
    (best, line) = describe_best(id, handle, next) else return false
    if progress.sent is some(previous) {
      shared_state.change(
        Shelf,
        (shelf, _) => shelf.mark_superseded(previous.handle, Clock.monotonic()),
      )
    }

    archive.shelve(handle, best, progress.client)
    send(id, line)
    progress.sent = Sent { handle, arrangement: best }
  } else {
    progress.renew_handle()
  }

  progress.search = next
  true
}

fn advance(search: Search, tries: Int, time_left: Duration) -> Search? {
  claim if result is some(next) {
    identical(next.order, search.order)
      and (next.score > search.score or identical(next.score, search.score))
  }

  // With a deadline in place of this timer, `compute` would also give up when the server is busy.
  tasks.cancel_when(
    () => cores.compute(() => search.after(tries)),
    () => { _ = tasks.sleep(time_left) },
  )
}

fn top_up(search: Search) -> Search? {
  claim if result is some(next) {
    identical(next.order, search.order)
      and (next.score > search.score or identical(next.score, search.score))
  }

  cores.compute(() => search.topped_up())
}

fn describe_best(id: Str, handle: Str, search: Search) -> (Frozen<Arrangement>, Frozen<Text>)? {
  claim if result is some((best, line)) {
    identical(best.order, search.order)
      and is_score_of(search.score, best)
      and shows(line.value, id, handle, best)
  }

  cores.compute(() => {
    best = Frozen.of(search.best())
    (best, describe(id, handle, best))
  })
}

fn send(id: Str, line: Frozen<Text>) {
  claim any Session.offer(_, _, call, offered) returned _ {
    call == id and identical(offered, line)
  }

  shared_state.change(Calls, (session, tx) => session.offer(edit tx, id, line))
}

// The last arrangement that was sent is as good as the search's best.
spec fn is_up_to_date(progress: Progress) -> Bool {
  send.calls.size == archive.shelve.calls.size
    and if progress.sent is some(sent) {
      last archive.shelve(given, kept) returned _
        and given == sent.handle
        and identical(kept, sent.arrangement)
        and is_score_of(progress.search.score, kept)
    } else {
      not archive.shelve called
    }
}
