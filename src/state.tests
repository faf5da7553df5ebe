import random
import ./reports { Report }

type Kind = contact | check | split | count
type Few = Int where 1 <= it <= 6

fn batch_of(walk: WalkName, foot: Foot, kind: Kind, number: Few, end: Few = 1) -> Batch {
  report: Report = match kind {
    :contact => :contact(number, Contact { touchdown: number, liftoff: number + end })
    :check => :check(number, Check { sent: number, run: 1, answer: 5, received: number + end })
    :split => :split(number, Split { start: number, end: number + end, meters: 400 })
    :count => :count(number)
  }

  Batch { walk, foot, shoe: 1, reports: [report] }
}

fn state_after(batches: [Batch]) -> State {
  var state = State {}
  for batch in batches { state.record(batch, Moment.epoch()) }
  state
}

test "late, repeated and shuffled reports give the same log" (
  sent: List<(Foot, Kind, Few)>,
  seed: u32,
) {
  batches = sent.map(((foot, kind, number)) => batch_of("ana", foot, kind, number))
  var shuffled = batches + batches, rng = random.new(seed)
  rng.shuffle(edit shuffled)
  expect state_after(shuffled).log("ana") == state_after(batches).log("ana")
}

test "a missing contact keeps its place, and other walks and feet stay apart" {
  state = state_after([
    batch_of("ana", :left, :contact, 2),
    batch_of("ana", :left, :count, 3),
    batch_of("ana-2", :left, :contact, 1),
  ])
  left = ShoeLog { contacts: [none, Contact { touchdown: 2, liftoff: 3 }, none] }
  expect state.log("ana") == WalkLog { left, right: ShoeLog {} }
  expect state.log("an") is none
}

test "a report can't be replaced" {
  kind = each(Kind.contact, Kind.check, Kind.split)
  var state = state_after([batch_of("ana", :left, kind, 1)])
  expect state.record(batch_of("ana", :left, kind, 1, end: 2), Moment.epoch()) fails :conflict
}

test "when there's no room for another walk, the others go on" {
  var state = State {}
  for n in 0..max_walks {
    state.walks.put("walk-{n}", Walk { first_heard: Moment.epoch() })
  }

  expect state.record(batch_of("ana", :left, :count, 1), Moment.epoch()) fails :full
  state.record(batch_of("walk-0", :left, :count, 1), Moment.epoch())
}

test "deleting a walk leaves nothing of it, and doesn't touch one with a longer name" {
  var state = state_after(Kind.all.flat_map(kind => [
    batch_of("ana", :left, kind, 1),
    batch_of("ana-2", :left, kind, 1),
  ]))
  other = state.log("ana-2")
  expect state.delete("ana") and not state.delete("ana")
  expect state.log("ana-2") == other

  state.record(batch_of("ana", :left, :count, 1), Moment.epoch())
  expect state.log("ana") == WalkLog { left: ShoeLog { contacts: [none] }, right: ShoeLog {} }
}

// ## The rules, broken on purpose

fn is_allowed(change: fn(edit State)) -> Bool {
  before = state_after(
    Kind.all.map(kind => batch_of("ana", :left, kind, 2)) + [batch_of("ana", :right, :count, 2)]
  )
  var after = copy before, tx = saved_state.fake_tx("", Moment.epoch())
  change(edit after)
  saved_state.run_rules(before, after, edit tx)
  tx.broken_rule is none
}

test "the rules refuse to change a report, or to remove one and keep its walk" {
  key: (WalkName, Text, Int) = ("ana", "left", 2)
  expect not is_allowed(state => state.contacts.put(key, Contact { touchdown: 0, liftoff: 9 }))
  expect not is_allowed(state => _ = state.checks.update(key, check => check.run = 9))
  expect not is_allowed(state => _ = state.splits.update(key, split => split.meters = 9))
  expect not is_allowed(state => state.contacts.remove(key))
  expect not is_allowed(state => state.checks.remove(key))
  expect not is_allowed(state => state.splits.remove(key))
  expect is_allowed(state => _ = state.delete("ana"))
}

fn may_become(foot: Foot, shoe: Shoe?) -> Bool {
  is_allowed(state => _ = state.walks.update("ana", walk => {
    if foot == :left { walk.left = shoe } else { walk.right = shoe }
  }))
}

test "the rules refuse to replace or forget a shoe, or to lower its count" {
  foot = each(Foot.all)
  expect may_become(foot, Shoe { id: 1, contacts_made: 3 })
  expect not may_become(foot, Shoe { id: 1, contacts_made: 1 })
  expect not may_become(foot, Shoe { id: 2, contacts_made: 2 })
  expect not may_become(foot, none)
}
