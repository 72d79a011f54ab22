// Carries out a call. Its long work runs on helper threads, so the server goes on answering. A
// search is a call too, and turns.stet runs it.
import cores
import json
import ./archive { Client, Shelf }
import ./arrangement { Arrangement }
import ./delay
import ./extra { Answer, Question }
import ./protocol { Delay, Fit, Refusal, Reply, Request, Room, Show, describe, shows }
import ./turns

// Returns the call's last reply, as a line.
pub fn carry_out(request: Request, client: Client) -> Frozen<Text> fails Refusal {
  claim if succeeds { is_last_reply(result.value, request) }

  match request {
    :pack(pack) => Frozen.of(Reply.done(turns.search_for(pack, client)).line())
    :fit(fit) => Frozen.of(Reply.room(find_room(fit, client)).line())
    :delay(late) => delay_pieces(late, client)
    :show(show) => show_handle(show)
    :stop(_) => panic("a stop isn't a call")
  }
}

// An arrangement never changes once it has a handle, so a question needn't wait for its search.
fn find_room(request: Fit, client: Client) -> Room fails Refusal {
  claim if succeeds { is_true_answer(result, request) }

  before = look_up(request.id, request.handle)
  Answer { arrangement: fuller, extra: by_container, is_at_limit } = take ask(before, request)
  var handle: Text = request.handle
  if by_container.sum() > 0 {
    handle = archive.new_handle()
    archive.shelve(handle, Frozen.of(fuller), client)
  }

  Room { id: request.id, extra: by_container.sum(), by_container, is_at_limit, handle }
}

fn ask(before: Arrangement, request: Fit) -> Answer fails Refusal {
  claim if succeeds { extra.is_answer(result, before, question_in(request)) }
  claim if fails Refusal { code: :bad_request, .. } {
    not extra.can_be_asked(before.order, question_in(request))
  }

  question = request.question()
  computed = cores.compute(() => extra.find_room(before, question)) catch e {
    fail Refusal { id: request.id, code: :bad_request, message: e.reason }
  }

  computed else stopped(request.id)
}

fn delay_pieces(request: Delay, client: Client) -> Frozen<Text> fails Refusal {
  claim if succeeds { shows_the_delay(result.value, request) }

  // It only adds to the archive, and then under a handle that it has just made.
  claim before archive.shelve(handle) { last archive.new_handle returned made and made == handle }
  claim never uses Shelf except [archive.fetch, archive.shelve]

  before = look_up(request.id, request.handle)
  after = resequence(before, request)
  if after.cargoes == before.cargoes { return describe_aside(request.id, request.handle, before) }

  handle = archive.new_handle()
  line = describe_aside(request.id, handle, after)
  archive.shelve(handle, Frozen.of(after), client)
  line
}

fn resequence(before: Arrangement, request: Delay) -> Arrangement fails Refusal {
  claim if succeeds { delay.is_resequenced(result, before, request.pieces) }
  claim if fails Refusal { code: :bad_request, .. } {
    not delay.are_ordered(before.order.pieces, request.pieces)
  }

  computed = cores.compute(() => delay.resequence(before, request.pieces)) catch e {
    fail Refusal { id: request.id, code: :bad_request, message: e.reason }
  }

  computed else stopped(request.id)
}

fn show_handle(request: Show) -> Frozen<Text> fails Refusal {
  claim if succeeds { shows_what_is_kept(result.value, request) }

  found = look_up(request.id, request.handle)
  describe_aside(request.id, request.handle, found)
}

fn look_up(id: Str, handle: Str) -> Frozen<Arrangement> fails Refusal {
  archive.fetch(handle) else fail Refusal {
    id,
    code: :unknown_handle,
    message: "this handle is wrong, or was forgotten",
  }
}

// Describes it on a helper thread.
fn describe_aside(id: Str, handle: Str, found: Arrangement) -> Frozen<Text> fails Refusal {
  claim if succeeds { shows(result.value, id, handle, found) }

  cores.compute(() => describe(id, handle, found)) else stopped(id)
}

fn stopped(id: Str) -> never fails Refusal {
  fail Refusal { id, code: :stopped, message: "the call was stopped" }
}

// What a client reads in a line.

spec fn is_last_reply(line: Str, request: Request) -> Bool {
  match request {
    :pack(pack) => any turns.search_for(asked) returned done {
      identical(asked, pack) and json.means(line, Reply.done(done))
    }
    :fit(fit) => any find_room(asked) returned room {
      identical(asked, fit) and json.means(line, Reply.room(room))
    }
    :delay(late) => any delay_pieces(asked) returned shown {
      identical(asked, late) and line == shown.value
    }
    :show(show) => any show_handle(asked) returned shown {
      identical(asked, show) and line == shown.value
    }
    :stop(_) => false
  }
}

spec fn shows_what_is_kept(line: Str, request: Show) -> Bool {
  any archive.fetch(handle) returned some(kept) {
    handle == request.handle and shows(line, request.id, handle, kept)
  }
}

spec fn question_in(request: Fit) -> Question {
  Question {
    piece: request.piece,
    set: request.set,
    cartons: request.cartons,
    up_to: request.up_to,
  }
}

// It answers this question, about what this handle holds. If any fit, its own handle holds them.
spec fn is_true_answer(room: Room, request: Fit) -> Bool {
  room.id == request.id
    and room.extra == room.by_container.sum()
    and any archive.fetch(asked) returned some(before) {
      asked == request.handle and any ask returned answer {
        extra.is_answer(answer, before, question_in(request))
          and room.by_container == answer.extra
          and room.is_at_limit == answer.is_at_limit
          and if room.extra > 0 {
            was_shelved(room.handle, answer.arrangement)
          } else {
            room.handle == request.handle
          }
      }
    }
}

// It shows this delay of what this handle holds. If a sequence changed, its own handle holds that.
spec fn shows_the_delay(line: Str, request: Delay) -> Bool {
  any archive.fetch(asked) returned some(before) {
    asked == request.handle and any resequence returned after {
      delay.is_resequenced(after, before, request.pieces)
        and if after.cargoes == before.cargoes {
          shows(line, request.id, asked, before)
        } else {
          any archive.new_handle returned handle {
            was_shelved(handle, after) and shows(line, request.id, handle, after)
          }
        }
    }
  }
}

spec fn was_shelved(handle: Str, arrangement: Arrangement) -> Bool {
  any archive.shelve(given, kept) returned _ {
    given == handle and identical(kept.value, arrangement)
  }
}
