// Carries out a call. Its long work runs on helper threads, so the server goes on answering.
import codec
import cores
import json
import shared_state
import tasks
import ./archive { Client, Shelf }
import ./arrangement { Arrangement }
import ./delay
import ./extra { Answer, Question }
import ./protocol { Delay, Done, EndReason, Fit, Found, Pack, Refusal, Reply, Request, Room, Show }
import ./ranking { is_better, is_score_of }
import ./report
import ./search { Search }
import ./session { Calls, Session }

// A search makes its tries in turns, and after each it looks at what it has found.
const usual_turn = 50ms
const shortest_turn = 20ms  // This also limits how often a client is sent an arrangement.
const max_tries_in_turn = 128

// Returns the call's last reply, as a line.
pub fn carry_out(request: Request, client: Client) -> Frozen<Text> fails Refusal {
  claim if succeeds { is_last_reply(result.value, request) }

  match request {
    :pack(pack) => Frozen.of(Reply.done(search_for(pack, client)).line())
    :fit(fit) => Frozen.of(Reply.room(find_room(fit, client)).line())
    :delay(late) => delay_pieces(late, client)
    :show(show) => show_handle(show)
    :stop(_) => panic("a stop isn't a call")
  }
}

// A search, and the last arrangement that it sent.
type Progress { search: Search, client: Client, sent: Sent? = none }

data Sent { handle: Text, arrangement: Frozen<Arrangement> }

// However long ago it was sent, a search's newest arrangement is still wanted.
fn Progress.renew_handle(self) {
  if @sent is some(sent) { archive.renew(sent.handle, sent.arrangement, @client) }
}

fn Progress.done(self, id: Str, reason: EndReason) -> Done {
  @renew_handle()
  Done { id, reason, tries: @search.tries, handle: @sent?.handle }
}

// There's a first arrangement however long that takes. A later turn is dropped when the time is up.
fn search_for(request: Pack, client: Client) -> Done {
  // Each arrangement is of this order, and is better than the one before.
  claim before archive.shelve(_, next) {
    identical(next.order, request.order)
      and (not archive.shelve called
        or (last archive.shelve(_, previous) returned _ and is_better(next, previous)))
  }

  // Each is sent once, with the handle that it's kept under.
  claim before send(call, line) {
    call == request.id
      and send.calls.size + 1 == archive.shelve.calls.size
      and last archive.shelve(handle, kept) returned _
      and shows(line.value, call, handle, kept)
  }

  claim if succeeds { send.calls.size == archive.shelve.calls.size }
  claim never uses Session.offer except [send]

  // A handle only comes back with the arrangement that it was given for.
  claim before archive.renew(handle, again) {
    last archive.shelve(given, kept) returned _ and given == handle and identical(again, kept)
  }

  // However its time or tries run out, the last arrangement is as good as the topped-up one.
  claim if result.reason is not :stopped {
    last top_up returned some(topped)
      and last archive.shelve(_, kept) returned _
      and is_score_of(topped.score, kept)
  }

  claim result.id == request.id
  claim if result.handle is some(handle) {
    last archive.shelve(given) returned _ and given == handle
  } else {
    result.reason is :stopped and not archive.shelve called
  }

  id = request.id
  var progress = Progress { search: Search.new(request.order, request.seed), client }
  deadline = Clock.monotonic() + Duration.from_seconds(request.seconds)
  var batch = 1
  loop {
    invariant identical(progress.search.order, request.order) and is_up_to_date(progress)

    tries = if request.tries is some(limit) {
      min(batch, limit - progress.search.tries)
    } else {
      batch
    }

    is_first = progress.sent is none
    time_left = if is_first { forever } else { deadline - Clock.monotonic() }
    duration = take_turn(id, edit progress, tries, time_left) else {
      if is_first or tasks.is_canceled() { return progress.done(id, :stopped) }
      return finish(id, edit progress, :out_of_time)
    }

    if progress.search.tries == request.tries { return finish(id, edit progress, :out_of_tries) }
    if Clock.monotonic() >= deadline { return finish(id, edit progress, :out_of_time) }
    if duration < shortest_turn and tasks.sleep(shortest_turn - duration) is not :woke {
      return progress.done(id, :stopped)
    }

    batch = (tries * usual_turn.micros() / max(duration.micros(), 1)).clamp(1, max_tries_in_turn)
  }
}

// Makes some tries, and sends the result if it's better. Returns how long the tries took, or none
// if the call is canceled or the time runs out.
fn take_turn(id: Str, edit progress: Progress, tries: Int, time_left: Duration) -> Duration? {
  start = Clock.monotonic()
  next = try advance(progress.search, tries, time_left)
  duration = Clock.monotonic() - start
  if move_on(id, edit progress, next) { duration } else { none }
}

// Ends a search that wasn't stopped, by loading whatever `fit` would find room for. Only a stop
// cuts that short.
fn finish(id: Str, edit progress: Progress, reason: EndReason) -> Done {
  next = top_up(progress.search) else return progress.done(id, :stopped)
  is_finished = move_on(id, edit progress, next)
  progress.done(id, if is_finished { reason } else { :stopped })
}

// Sends `next`'s arrangement if it's better. Returns false if the call is canceled first.
fn move_on(id: Str, edit progress: Progress, take next: Search) -> Bool {
  if progress.sent is none or next.score > progress.search.score {
    handle = new_handle()
    (best, line) = describe_best(id, handle, next) else return false
    if progress.sent is some(previous) {
      shared_state.change(
        Shelf,
        (shelf, _) => shelf.mark_superseded(previous.handle, Clock.monotonic()),
      )
    }

    archive.shelve(handle, best, progress.client)
    send(id, line)
    progress.sent = Sent { handle, arrangement: best }
  } else {
    progress.renew_handle()
  }

  progress.search = next
  true
}

fn advance(search: Search, tries: Int, time_left: Duration) -> Search? {
  claim if result is some(next) {
    identical(next.order, search.order)
      and (next.score > search.score or identical(next.score, search.score))
  }

  // With a deadline in place of this timer, `compute` would also give up when the server is busy.
  tasks.cancel_when(
    () => cores.compute(() => search.after(tries)),
    () => { _ = tasks.sleep(time_left) },
  )
}

fn top_up(search: Search) -> Search? {
  claim if result is some(next) {
    identical(next.order, search.order)
      and (next.score > search.score or identical(next.score, search.score))
  }

  cores.compute(() => search.topped_up())
}

fn describe_best(id: Str, handle: Str, search: Search) -> (Frozen<Arrangement>, Frozen<Text>)? {
  claim if result is some((best, line)) {
    identical(best.order, search.order)
      and is_score_of(search.score, best)
      and shows(line.value, id, handle, best)
  }

  cores.compute(() => {
    best = Frozen.of(search.best())
    (best, describe(id, handle, best))
  })
}

fn send(id: Str, line: Frozen<Text>) {
  claim any Session.offer(_, _, call, offered) returned _ {
    call == id and identical(offered, line)
  }

  shared_state.change(Calls, (session, tx) => session.offer(edit tx, id, line))
}

// An arrangement never changes once it has a handle, so a question needn't wait for its search.
fn find_room(request: Fit, client: Client) -> Room fails Refusal {
  claim if succeeds { is_true_answer(result, request) }

  before = look_up(request.id, request.handle)
  Answer { arrangement: fuller, extra: by_container, is_at_limit } = take ask(before, request)
  var handle: Text = request.handle
  if by_container.sum() > 0 {
    handle = new_handle()
    archive.shelve(handle, Frozen.of(fuller), client)
  }

  Room { id: request.id, extra: by_container.sum(), by_container, is_at_limit, handle }
}

fn ask(before: Arrangement, request: Fit) -> Answer fails Refusal {
  claim if succeeds { extra.is_answer(result, before, question_in(request)) }
  claim if fails Refusal { code: :bad_request, .. } {
    not extra.can_be_asked(before.order, question_in(request))
  }

  question = request.question()
  computed = cores.compute(() => extra.find_room(before, question)) catch e {
    fail Refusal { id: request.id, code: :bad_request, message: e.reason }
  }

  computed else stopped(request.id)
}

fn delay_pieces(request: Delay, client: Client) -> Frozen<Text> fails Refusal {
  claim if succeeds { shows_the_delay(result.value, request) }

  // It only adds to the archive, and then under a handle that it has just made.
  claim before archive.shelve(handle) { last new_handle returned made and made == handle }
  claim never uses Shelf except [archive.fetch, archive.shelve]

  before = look_up(request.id, request.handle)
  after = resequence(before, request)
  if after.cargoes == before.cargoes { return describe_aside(request.id, request.handle, before) }

  handle = new_handle()
  line = describe_aside(request.id, handle, after)
  archive.shelve(handle, Frozen.of(after), client)
  line
}

fn resequence(before: Arrangement, request: Delay) -> Arrangement fails Refusal {
  claim if succeeds { delay.is_resequenced(result, before, request.pieces) }
  claim if fails Refusal { code: :bad_request, .. } {
    not delay.are_ordered(before.order.pieces, request.pieces)
  }

  computed = cores.compute(() => delay.resequence(before, request.pieces)) catch e {
    fail Refusal { id: request.id, code: :bad_request, message: e.reason }
  }

  computed else stopped(request.id)
}

fn show_handle(request: Show) -> Frozen<Text> fails Refusal {
  claim if succeeds { shows_what_is_kept(result.value, request) }

  found = look_up(request.id, request.handle)
  describe_aside(request.id, request.handle, found)
}

// Whoever has a handle may use it, so it mustn't be guessed.
fn new_handle() -> Text { codec.hex(Random.bytes(16)) }

fn look_up(id: Str, handle: Str) -> Frozen<Arrangement> fails Refusal {
  archive.fetch(handle) else fail Refusal {
    id,
    code: :unknown_handle,
    message: "this handle is wrong, or was forgotten",
  }
}

// Describes it on a helper thread.
fn describe_aside(id: Str, handle: Str, found: Arrangement) -> Frozen<Text> fails Refusal {
  claim if succeeds { shows(result.value, id, handle, found) }

  cores.compute(() => describe(id, handle, found)) else stopped(id)
}

fn describe(id: Str, handle: Str, found: Arrangement) -> Frozen<Text> {
  claim shows(result.value, id, handle, found)

  Frozen.of(Reply.arrangement(Found { id, handle, arrangement: report.of(found) }).line())
}

fn stopped(id: Str) -> never fails Refusal {
  fail Refusal { id, code: :stopped, message: "the call was stopped" }
}

// What a client reads in a line.

spec fn is_last_reply(line: Str, request: Request) -> Bool {
  match request {
    :pack(pack) => any search_for(asked) returned done {
      identical(asked, pack) and json.means(line, Reply.done(done))
    }
    :fit(fit) => any find_room(asked) returned room {
      identical(asked, fit) and json.means(line, Reply.room(room))
    }
    :delay(late) => any delay_pieces(asked) returned shown {
      identical(asked, late) and line == shown.value
    }
    :show(show) => any show_handle(asked) returned shown {
      identical(asked, show) and line == shown.value
    }
    :stop(_) => false
  }
}

spec fn shows_what_is_kept(line: Str, request: Show) -> Bool {
  any archive.fetch(handle) returned some(kept) {
    handle == request.handle and shows(line, request.id, handle, kept)
  }
}

spec fn shows(line: Str, id: Str, handle: Str, arrangement: Arrangement) -> Bool {
  opaque

  any reply: Reply {
    json.means(line, reply)
      and reply is :arrangement(found)
      and found.id == id
      and found.handle == handle
      and report.describes(found.arrangement, arrangement)
  }
}

// The last arrangement that was sent is as good as the search's best.
spec fn is_up_to_date(progress: Progress) -> Bool {
  send.calls.size == archive.shelve.calls.size
    and if progress.sent is some(sent) {
      last archive.shelve(given, kept) returned _
        and given == sent.handle
        and identical(kept, sent.arrangement)
        and is_score_of(progress.search.score, kept)
    } else {
      not archive.shelve called
    }
}

spec fn question_in(request: Fit) -> Question {
  Question {
    piece: request.piece,
    set: request.set,
    cartons: request.cartons,
    up_to: request.up_to,
  }
}

// It answers this question, about what this handle holds. If any fit, its own handle holds them.
spec fn is_true_answer(room: Room, request: Fit) -> Bool {
  room.id == request.id
    and room.extra == room.by_container.sum()
    and any archive.fetch(asked) returned some(before) {
      asked == request.handle and any ask returned answer {
        extra.is_answer(answer, before, question_in(request))
          and room.by_container == answer.extra
          and room.is_at_limit == answer.is_at_limit
          and if room.extra > 0 {
            was_shelved(room.handle, answer.arrangement)
          } else {
            room.handle == request.handle
          }
      }
    }
}

// It shows this delay of what this handle holds. If a sequence changed, its own handle holds that.
spec fn shows_the_delay(line: Str, request: Delay) -> Bool {
  any archive.fetch(asked) returned some(before) {
    asked == request.handle and any resequence returned after {
      delay.is_resequenced(after, before, request.pieces)
        and if after.cargoes == before.cargoes {
          shows(line, request.id, asked, before)
        } else {
          any new_handle returned handle {
            was_shelved(handle, after) and shows(line, request.id, handle, after)
          }
        }
    }
  }
}

spec fn was_shelved(handle: Str, arrangement: Arrangement) -> Bool {
  any archive.shelve(given, kept) returned _ {
    given == handle and identical(kept.value, arrangement)
  }
}
