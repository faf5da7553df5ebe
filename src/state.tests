import random
import ./reports { Report }

type Kind = contact | check | split | count
type Few = Int where 1 <= it <= 6

fn batch_of(walk: WalkName, foot: Foot, kind: Kind, number: Few, end: Few = 1) -> Batch {
  report: Report = match kind {
    :contact => :contact(number, Contact { touchdown: number, liftoff: number + end })
    :check => :check(number, Check { sent: number, run: 1, answer: 5, received: number + end })
    :split => :split(number, Split { start: number, end: number + end, meters: 400 })
    :count => :count(number)
  }

  Batch { walk, foot, shoe: 1, reports: [report] }
}

fn state_after(batches: [Batch]) -> State {
  var state = State {}
  for batch in batches { state.record(batch, Moment.epoch()) }
  state
}

test "late, repeated and shuffled reports give the same log" (
  sent: List<(Foot, Kind, Few)>,
  seed: u32,
) {
  batches = sent.map(((foot, kind, number)) => batch_of("ana", foot, kind, number))
  var shuffled = batches + batches, rng = random.new(seed)
  rng.shuffle(edit shuffled)
  expect state_after(shuffled).log("ana") == state_after(batches).log("ana")
}

test "a missing contact keeps its place, and other walks and feet stay apart" {
  state = state_after([
    batch_of("ana", :left, :contact, 2),
    batch_of("ana", :left, :count, 3),
    batch_of("ana-2", :left, :contact, 1),
  ])
  left = ShoeLog { contacts: [none, Contact { touchdown: 2, liftoff: 3 }, none] }
  expect state.log("ana") == WalkLog { left, right: ShoeLog {} }
  expect state.log("an") is none
}

test "a report can't be replaced" {
  kind = each(Kind.contact, Kind.check, Kind.split)
  var state = state_after([batch_of("ana", :left, kind, 1)])
  expect state.record(batch_of("ana", :left, kind, 1, end: 2), Moment.epoch()) fails :conflict
}

test "when there's no room for another walk, the others go on" {
  var state = State {}
  for n in 0..max_walks {
    state.walks.put("walk-{n}", Walk { first_heard: Moment.epoch() })
  }

  expect state.record(batch_of("ana", :left, :count, 1), Moment.epoch()) fails :full
  state.record(batch_of("walk-0", :left, :count, 1), Moment.epoch())
}

test "deleting a walk leaves nothing of it, and doesn't touch one with a longer name" {
  var state = state_after(Kind.all.flat_map(kind => [
    batch_of("ana", :left, kind, 1),
    batch_of("ana-2", :left, kind, 1),
  ]))
  other = state.log("ana-2")
  expect state.delete("ana") and not state.delete("ana")
  expect state.log("ana-2") == other

  state.record(batch_of("ana", :left, :count, 1), Moment.epoch())
  expect state.log("ana") == WalkLog { left: ShoeLog { contacts: [none] }, right: ShoeLog {} }
}
