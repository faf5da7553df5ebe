// The saved data. Only what the shoes reported is stored, and verdicts are worked out when the
// coach asks, so the order in which reports arrive can't matter.
import server/saved_state
import server/store
import ./reports {
  Batch, Check, Contact, ContactCount, ContactNumber, Foot, LapNumber, Report, ShoeId, ShoeLog,
  Split, WalkLog, WalkName,
}

const max_walks = 10_000

pub data Shoe { id: ShoeId, contacts_made: ContactCount = 0 }
pub data Walk { first_heard: Moment, left: Shoe? = none, right: Shoe? = none }

pub type Refusal =
  | shoe      // Another shoe already reports for this foot, or this one has restarted.
  | conflict  // A different report with the same number came earlier.
  | full      // There's no room for another walk.

// A report's key is its walk, its foot's name and its number.
type Reports<T: Copy + Owned + store.DiskRow> = store.Table<(WalkName, Text, Int), T, store.OnDisk>

pub type State {
  pub readonly walks: store.Table<WalkName, Walk> = store.Table(max_rows: max_walks),
  contacts: Reports<Contact> = store.Table(),
  checks: Reports<Check> = store.Table(),
  splits: Reports<Split> = store.Table(),
}

pub State is store.Tables

pub State is saved_state.Stored {
  // These are proved of every change, and checked before each is saved.
  fn rules(before: State, after: State, edit tx: saved_state.Tx) {
    reports_stay = are_kept(before.contacts, after.contacts, after)
      and are_kept(before.checks, after.checks, after)
      and are_kept(before.splits, after.splits, after)
    kept_reports =
      tx.keeps_rule("a report never changes, and goes only with its walk", reports_stay)
    proved require kept_reports

    shoes_stay = after.walks.all_changes(before.walks, (_, old_walk, new_walk) => {
      (some(was), some(now)) = (old_walk, new_walk) else return true
      carries_on(was.left, now.left) and carries_on(was.right, now.right)
    })

    kept_shoes = tx.keeps_rule("a foot keeps its shoe, whose count never falls", shoes_stay)
    proved require kept_shoes
  }
}

fn are_kept<T: Copy + Owned + Equal + store.DiskRow>(
  before: Reports<T>,
  after: Reports<T>,
  state: State,
) -> Bool {
  after.all_changes(
    before,
    (key, was, now) => was is none or (now is none and not state.walks.has(key.0)),
  )
}

fn carries_on(before: Shoe?, after: Shoe?) -> Bool {
  was = before else return true
  after is some(now) and now.id == was.id and now.contacts_made >= was.contacts_made
}

pub const database = saved_state.Database<State>.new()

pub fn Walk.contacts_made(self, foot: Foot) -> ContactCount { @shoe(foot)?.contacts_made else 0 }

fn Walk.shoe(self, foot: Foot) -> Shoe? {
  match foot {
    :left => @left
    :right => @right
  }
}

// If this fails partway, the store discards the change, so a batch is kept whole or not at all.
pub fn State.record(edit self, batch: Batch, now: Moment) fails Refusal {
  // What's saved is what was saved and what the batch says, so order and repeats don't matter.
  claim if succeeds {
    every name: WalkName, foot: Foot, report: Report {
      @has(name, foot, report)
        == ((old self).has(name, foot, report)
          or (name == batch.walk and foot == batch.foot and says(batch.reports, report)))
    }
  }

  claim if succeeds {
    every name: WalkName {
      (@walks.row(name) is not none) == (name == batch.walk or (old @walks).row(name) is not none)
    }
  }

  // A batch is refused only for the reason that's given.
  claim if fails :full {
    (old @walks).row(batch.walk) is none and (old @walks).size() >= 10_000
  }

  claim if fails :shoe {
    (old @walks).row(batch.walk)?.shoe(batch.foot) is some(other) and other.id != batch.shoe
  }

  claim if fails :conflict {
    any report in batch.reports {
      ((old self).in_place_of(batch.walk, batch.foot, report) is some(saved) and saved != report)
        or any other in batch.reports { clash(report, other) }
    }
  }

  if not @walks.has(batch.walk) and @walks.size() >= max_walks { fail :full }
  var walk = @walks.get(batch.walk) else Walk { first_heard: now }
  var shoe = walk.shoe(batch.foot) else Shoe { id: batch.shoe }
  if shoe.id != batch.shoe { fail :shoe }

  for done, report in batch.reports {
    invariant every name: WalkName, foot: Foot, one: Report {
      one is :count(_)
        or @has(name, foot, one)
          == ((old self).has(name, foot, one)
            or (name == batch.walk and foot == batch.foot and batch.reports[..done].has(one)))
    }

    invariant every count: ContactCount {
      (count <= shoe.contacts_made)
        == (count <= walk.contacts_made(batch.foot) or says(batch.reports[..done], :count(count)))
    }

    invariant extends(@contacts, old @contacts)
    invariant extends(@checks, old @checks)
    invariant extends(@splits, old @splits)

    prove if @in_place_of(batch.walk, batch.foot, report) is some(saved) and saved != report {
      @has(batch.walk, batch.foot, saved)
        and clash(report, saved)
        and ((old self).in_place_of(batch.walk, batch.foot, report) == saved
          or batch.reports.has(saved))
    }

    match report {
      :contact(number, contact) => {
        keep(edit @contacts, batch, number, contact)
        shoe.contacts_made = max(shoe.contacts_made, number)
      }
      :check(number, check) => keep(edit @checks, batch, number, check)
      :split(number, split) => keep(edit @splits, batch, number, split)
      :count(count) => shoe.contacts_made = max(shoe.contacts_made, count)
    }
  }

  match batch.foot {
    :left => walk.left = shoe
    :right => walk.right = shoe
  }

  @walks.put(batch.walk, walk)
}

// A shoe sends a report until it's acknowledged, so an exact repeat is normal.
fn keep<T: Copy + Owned + Equal + store.DiskRow>(
  edit table: Reports<T>,
  batch: Batch,
  number: Int,
  report: T,
) fails Refusal {
  key: (WalkName, Text, Int) = (batch.walk, batch.foot.name, number)
  earlier = table.get(key) else return table.insert(key, report)
  if earlier != report { fail :conflict }
}

// Returns false if there's no such walk.
pub fn State.delete(edit self, name: WalkName) -> Bool {
  // It removes all of that walk, and nothing of any other.
  claim result == ((old @walks).row(name) is not none)
  claim @walks.row(name) is none and @walks.differs_only_at(old @walks, name)
  claim every other: WalkName, foot: Foot, report: Report {
    if other != name {
      @has(other, foot, report) == (old self).has(other, foot, report)
    } else if result and report != :count(0) {
      not @has(other, foot, report)
    }
  }

  if not @walks.has(name) { return false }
  @walks.remove(name)
  _ = @contacts.remove_range(:under(name))
  _ = @checks.remove_range(:under(name))
  _ = @splits.remove_range(:under(name))
  true
}

pub fn State.log(self, name: WalkName) -> WalkLog? {
  // The coach's answers come from all that's saved of the walk, and from nothing else.
  claim (result is none) == (@walks.row(name) is none)
  claim if result is some(log) {
    every foot: Foot { @is_all_in(log.shoe(foot), name, foot) }
  }

  walk = try @walks.get(name)
  WalkLog { left: @shoe_log(name, walk, :left), right: @shoe_log(name, walk, :right) }
}

fn State.shoe_log(self, name: WalkName, walk: Walk, foot: Foot) -> ShoeLog {
  claim if @walks.row(name) == walk { @is_all_in(result, name, foot) }

  shoe: (WalkName, Text) = (name, foot.name)
  var contacts: List<Contact?> = List.filled(walk.contacts_made(foot), none)
  for row in @contacts.all().under(shoe) {
    invariant every number: ContactNumber {
      (contacts.get(number - 1) else none)
        == if _rest.rows_left().has((name, foot.name, number)) {
          none
        } else {
          @contacts.row((name, foot.name, number))
        }
    }

    contacts[row.key().2 - 1] = row.value()
  }

  check_rows = @checks.all().under(shoe).to_list()
  split_rows = @splits.all().under(shoe).to_list()
  prove every (key, check) in check_rows { @checks.row((name, foot.name, key.2)) == check }
  prove every (key, split) in split_rows { @splits.row((name, foot.name, key.2)) == split }
  prove every number: Int {
    if @checks.row((name, foot.name, number)) is some(check) {
      any row in check_rows { row.0.2 == number and row.1 == check }
    }
  }

  prove every number: Int {
    if @splits.row((name, foot.name, number)) is some(split) {
      any row in split_rows { row.0.2 == number and row.1 == split }
    }
  }

  ShoeLog {
    contacts,
    checks: check_rows.map(((_, check)) => check),
    splits: split_rows.map(((key, split)) => (LapNumber(key.2), split)),
  }
}

// ## What's saved

// A count says that the shoe has made at least that many contacts.
spec fn State.has(self, name: WalkName, foot: Foot, report: Report) -> Bool {
  match report {
    :contact(number, contact) => @contacts.row((name, foot.name, number)) == contact
    :check(number, check) => @checks.row((name, foot.name, number)) == check
    :split(number, split) => @splits.row((name, foot.name, number)) == split
    :count(count) => count <= (@walks.row(name)?.contacts_made(foot) else 0)
  }
}

// Returns the saved report of the same kind and number.
spec fn State.in_place_of(self, name: WalkName, foot: Foot, report: Report) -> Report? {
  match report {
    :contact(number, _) => :contact(number, try @contacts.row((name, foot.name, number)))
    :check(number, _) => :check(number, try @checks.row((name, foot.name, number)))
    :split(number, _) => :split(number, try @splits.row((name, foot.name, number)))
    :count(_) => none
  }
}

spec fn says(sent: [Report], report: Report) -> Bool {
  :count(count) = report else return sent.has(report)
  any one in sent {
    (one is :count(made) and count <= made) or (one is :contact(number, _) and count <= number)
  }
}

spec fn clash(a: Report, b: Report) -> Bool {
  a != b and match (a, b) {
    (:contact(m, _), :contact(n, _)) => m == n
    (:check(m, _), :check(n, _)) => m == n
    (:split(m, _), :split(n, _)) => m == n
    else => false
  }
}

spec fn State.is_all_in(self, log: ShoeLog, name: WalkName, foot: Foot) -> Bool {
  log.contacts.size == @walks.row(name)?.contacts_made(foot)
    and (every number: ContactNumber {
      @contacts.row((name, foot.name, number)) == (log.contacts.get(number - 1) else none)
    })
    and (every check: Check {
      log.checks.has(check) == any number: Int { @checks.row((name, foot.name, number)) == check }
    })
    and every number: LapNumber, split: Split {
      log.splits.has((number, split)) == @has(name, foot, :split(number, split))
    }
}

spec fn extends<T: Copy + Owned + Equal + store.DiskRow>(
  table: Reports<T>,
  earlier: Reports<T>,
) -> Bool {
  every key: (WalkName, Text, Int) {
    earlier.row(key) is none or table.row(key) == earlier.row(key)
  }
}
