// The messages that clients send and receive. Each is one line of JSON.
import json { Json }
import ./order { Name, Order }

pub type Request = pack(Pack)

// The client chooses each call's `id`, and every reply to the call carries it.
pub data Pack { id: Name, order: Order }

pub type Reply = done(Done) | error(Refusal)

pub data Done { id: Text }
pub data Refusal { id: Text?, code: Code, message: Text }
pub type Code = bad_request | busy | too_long | idle | shutting_down

pub Request is Json { tag = :member("type") }
pub Reply is Json { tag = :member("type") }

// A refusal has no id if the line isn't a JSON object with one.
pub fn parse_request(line: [u8]) -> Request fails Refusal {
  request = json.decode_strict<Request>(line) catch e {
    fail Refusal { id: id_in(line), code: :bad_request, message: "{e}" }
  }

  :pack(pack) = request
  pack.order.validate() catch e {
    fail Refusal { id: pack.id, code: :bad_request, message: e.reason }
  }

  request
}

data AnyRequest is Json { id: Name }

fn id_in(line: [u8]) -> Text? { json.try_decode<AnyRequest>(try line.utf8())?.id }

pub fn Reply.line(self) -> Text { json.encode(self) + "\n" }
