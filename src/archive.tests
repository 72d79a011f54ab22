import ./order { Order }
import ./samples { carton, piece }

fn empty() -> Frozen<Arrangement> {
  Frozen.of(arrangement.check(Order { containers: [], pieces: [] }, []) else panic("not valid"))
}

fn with_room_for(count: Int) -> Archive { Archive { max_bytes: count * estimate_bytes(empty()) } }

fn Archive.handles(self) -> List<Text> { @entries.keys().sorted() }

test "the arrangement that was used longest ago is forgotten first" {
  var archive = with_room_for(2)
  now = Clock.monotonic()
  archive.keep("a", empty(), 1, now)
  archive.keep("b", empty(), 1, now + 1s)
  expect archive.use("a") is not none
  archive.keep("c", empty(), 1, now + 3s)
  expect archive.handles() == ["a", "c"]
  expect archive.use("b") is none
}

test "a superseded arrangement goes before an older one, but not right away" {
  (later, kept) = each((10m, "final"), (9m, "draft"))
  var archive = with_room_for(2)
  now = Clock.monotonic()
  archive.keep("final", empty(), 1, now)
  archive.keep("draft", empty(), 1, now + 1s)
  archive.mark_superseded("draft", now + 1s)
  archive.keep("new", empty(), 1, now + 1s + later)
  expect archive.handles() == [kept, "new"]
}

test "the archive doesn't grow while memory is short" {
  var archive = with_room_for(9)
  now = Clock.monotonic()
  archive.keep("a", empty(), 1, now)
  archive.keep("b", empty(), 1, now + 1s, may_grow: false)
  expect archive.handles() == ["b"]
}

test "a flood from one client leaves another's handle alone" {
  var archive = with_room_for(4)
  now = Clock.monotonic()
  archive.keep("mine", empty(), 1, now)
  for i in 1..=20 { archive.keep("flood {i}", empty(), 2, now + 1s * i) }
  expect archive.handles() == ["flood 18", "flood 19", "flood 20", "mine"]
  expect archive.bytes == archive.max_bytes
}

// All connections wait while the archive changes. This fails by running out of time.
test "nothing that a large, full archive does takes a pass over its handles"
    with Shelf = new(1 << 30) {
  for i in 0..130_000 {
    shelve("{i}", empty(), u64(i % 2))
    match i % 3 {
      0 => _ = fetch("{i - 1000}")
      1 => renew("{i - 1}", empty(), u64((i - 1) % 2))
      else => shared_state.change(
        Shelf,
        (archive, _) => archive.mark_superseded("{i}", Clock.monotonic()),
      )
    }
  }

  expect fetch("1") is none and fetch("100000") is not none
}

// Each has a different size.
fn numbered(number: Size) -> Frozen<Arrangement> {
  pieces = List.filled_by(number, i => piece("{i}", 0, [carton(1, 1, 1)]))
  Frozen.of(arrangement.check(Order { containers: [], pieces }, []) else panic("not valid"))
}

type Few = Int where 0 <= it <= 2
type Action = keep(Few) | use(Few) | supersede(Few)
type Actions = List<Action> where it.size <= 40

test "handles show what they were given for, and the archive stays within its memory" (
  actions: Actions,
) {
  var archive = with_room_for(5), owners = List<Client>()
  for turn, action in actions {
    now = Clock.monotonic() + 4m * turn
    match action {
      :keep(client) => {
        archive.keep("{owners.size}", numbered(owners.size), u64(client), now)
        expect archive.entries.has("{owners.size}")
        owners.push(u64(client))
      }
      :use(age) => _ = archive.use("{owners.size - 1 - age}")
      :supersede(age) => archive.mark_superseded("{owners.size - 1 - age}", now)
    }

    var bytes = Map<Client, Int>()
    for number, owner in owners {
      entry = archive.entries.get("{number}") else continue
      expect entry.arrangement == numbered(number)
      bytes.get_or_insert(owner, 0) += estimate_bytes(numbered(number))
    }

    expect archive.bytes == bytes.values().sum() and archive.bytes <= archive.max_bytes
    expect archive.holders.size() == bytes.size
    expect bytes.all((client, held) => archive.holders.get(client)?.bytes == held)
  }
}

// A slow model of NOTES.md's rule, for one client's handles.
data Kept { number: Int, used_at: Int, superseded_at: Int? = none }

test "the handle that's forgotten is the one that the rule names" (actions: Actions) {
  var archive = with_room_for(3), model = List<Kept>(), given = 0
  start = Clock.monotonic()
  for turn, action in actions {
    now = start + 4m * turn
    match action {
      :keep(_) => {
        if model.size == 3 {
          stale =
            model.filter(kept => kept.superseded_at is some(since) and 4 * (turn - since) >= 10)
          gone = stale.min_by(kept => kept.superseded_at else 0)?.number
            else model.min_by(kept => kept.used_at)?.number
          model.retain(kept => kept.number != gone)
        }

        archive.keep("{given}", empty(), 1, now)
        model.push(Kept { number: given, used_at: turn })
        given += 1
      }
      :use(age) => {
        _ = archive.use("{given - 1 - age}")
        if edit model.first_where(kept => kept.number == given - 1 - age) is some(kept) {
          kept = Kept { number: kept.number, used_at: turn }
        }
      }
      :supersede(age) => {
        archive.mark_superseded("{given - 1 - age}", now)
        if edit model.first_where(kept => kept.number == given - 1 - age) is some(kept) {
          kept.superseded_at = kept.superseded_at else turn
        }
      }
    }

    expect archive.handles() == model.map(kept => "{kept.number}").sorted()
  }
}
