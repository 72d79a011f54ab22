// The messages that clients send and receive. Each is one line of JSON.
import json { Json }
import ./arrangement { Arrangement }
import ./delay
import ./extra { Question }
import ./order { Carton, Name, Order, Quantity }
import ./report { Report }

pub type Request = pack(Pack) | fit(Fit) | delay(Delay) | show(Show) | stop(Stop)

pub type Seconds = Int where 1 <= it <= 600
pub type Tries = Int where 1 <= it

// The client chooses each call's `id`, and every reply to the call carries it.
pub data Pack { id: Name, order: Order, seconds: Seconds = 10, tries: Tries? = none, seed: Int = 0 }

pub data Fit {
  id: Name,
  handle: Name,
  piece: Name? = none,
  set: Name? = none,
  cartons: List<Carton>? = none,
  up_to: Quantity = order.max_cartons,
}

pub fn Fit.question(self) -> Question {
  Question { piece: @piece, set: @set, cartons: @cartons, up_to: @up_to }
}

// `pieces` names those that are late.
pub data Delay { id: Name, handle: Name, pieces: List<Name> }

pub data Show { id: Name, handle: Name }
pub data Stop { id: Name }

pub type Reply = arrangement(Found) | done(Done) | room(Room) | error(Refusal)

pub data Found { id: Text, handle: Text, arrangement: Report }
pub data Done { id: Text, reason: EndReason, tries: Int, handle: Text? }
pub type EndReason = out_of_time | out_of_tries | stopped

// The handle is that of the arrangement with the extra pieces in it.
pub data Room { id: Text, extra: Int, by_container: List<Int>, is_at_limit: Bool, handle: Text }

pub data Refusal { id: Text?, code: Code, message: Text }

pub type Code =
  | bad_request
  | unknown_handle
  | id_in_use
  | stopped
  | busy
  | too_long
  | idle
  | shutting_down
  | internal_error

pub Request is Json { tag = :member("type") }
pub Reply is Json { tag = :member("type") }

// A refusal has no id if the line isn't a JSON object with one.
pub fn parse_request(line: [u8]) -> Request fails Refusal {
  claim if succeeds { json.means_strictly(json.unmarked(line), result) }
  claim if succeeds and result is :pack(pack) { order.is_valid_order(pack.order) }
  claim if succeeds and result is :delay(late) { delay.is_clear(late.pieces) }

  request = json.decode_strict<Request>(line) catch e {
    fail Refusal { id: id_in(line), code: :bad_request, message: "{e}" }
  }

  {
    if request is :pack(pack) { pack.order.validate() }
    if request is :fit(fit) { fit.question().validate() }
    if request is :delay(late) { delay.validate(late.pieces) }
  } catch e {
    fail Refusal { id: request.id(), code: :bad_request, message: e.reason }
  }

  request
}

pub fn Request.id(self) -> Str {
  match self {
    :pack(pack) => pack.id
    :fit(fit) => fit.id
    :delay(late) => late.id
    :show(show) => show.id
    :stop(stop) => stop.id
  }
}

// Each kind of call has its own limits, so that searches can't use up the room for questions.
pub type CallKind = search | question

pub fn Request.kind(self) -> CallKind {
  if self is :pack(_) { :search } else { :question }
}

data AnyRequest is Json { id: Name }

fn id_in(line: [u8]) -> Text? {
  request = json.decode<AnyRequest>(line) catch _ { return none }
  request.id
}

pub fn Reply.line(self) -> Text {
  claim json.means(result, self)

  json.encode(self) + "\n"
}

// The line of an `arrangement` reply.
pub fn describe(id: Str, handle: Str, found: Arrangement) -> Frozen<Text> {
  claim shows(result.value, id, handle, found)

  Frozen.of(Reply.arrangement(Found { id, handle, arrangement: report.of(found) }).line())
}

pub spec fn shows(line: Str, id: Str, handle: Str, arrangement: Arrangement) -> Bool {
  opaque

  any reply: Reply {
    json.means(line, reply)
      and reply is :arrangement(found)
      and found.id == id
      and found.handle == handle
      and report.describes(found.arrangement, arrangement)
  }
}
