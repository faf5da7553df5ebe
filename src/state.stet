// The saved data. Only what the shoes reported is stored, and verdicts are worked out when the
// coach asks, so the order in which reports arrive can't matter.
import server/saved_state
import server/store
import ./reports {
  Batch, Check, Contact, ContactCount, Foot, LapNumber, ShoeId, ShoeLog, Split, WalkLog, WalkName,
}

const max_walks = 10_000

pub data Shoe { id: ShoeId, contacts_made: ContactCount = 0 }
pub data Walk { first_heard: Moment, left: Shoe? = none, right: Shoe? = none }

pub type Refusal =
  | shoe      // Another shoe already reports for this foot, or this one has restarted.
  | conflict  // A different report with the same number came earlier.
  | full      // There's no room for another walk.

// A report's key is its walk, its foot's name and its number.
type Reports<T: Copy + Owned + store.DiskRow> = store.Table<(WalkName, Text, Int), T, store.OnDisk>

pub type State {
  pub readonly walks: store.Table<WalkName, Walk> = store.Table(max_rows: max_walks),
  contacts: Reports<Contact> = store.Table(),
  checks: Reports<Check> = store.Table(),
  splits: Reports<Split> = store.Table(),
}

pub State is store.Tables

pub State is saved_state.Stored {
  // These are proved of every change, and checked before each is saved.
  fn rules(before: State, after: State, edit tx: saved_state.Tx) {
    reports_stay = are_kept(before.contacts, after.contacts, after)
      and are_kept(before.checks, after.checks, after)
      and are_kept(before.splits, after.splits, after)
    kept_reports =
      tx.keeps_rule("a report never changes, and goes only with its walk", reports_stay)
    proved require kept_reports

    shoes_stay = after.walks.all_changes(before.walks, (_, old_walk, new_walk) => {
      (some(was), some(now)) = (old_walk, new_walk) else return true
      carries_on(was.left, now.left) and carries_on(was.right, now.right)
    })

    kept_shoes = tx.keeps_rule("a foot keeps its shoe, whose count never falls", shoes_stay)
    proved require kept_shoes
  }
}

fn are_kept<T: Copy + Owned + Equal + store.DiskRow>(
  before: Reports<T>,
  after: Reports<T>,
  state: State,
) -> Bool {
  after.all_changes(
    before,
    (key, was, now) => was is none or (now is none and not state.walks.has(key.0)),
  )
}

fn carries_on(before: Shoe?, after: Shoe?) -> Bool {
  was = before else return true
  after is some(now) and now.id == was.id and now.contacts_made >= was.contacts_made
}

pub const database = saved_state.Database<State>.new()

pub fn Walk.contacts_made(self, foot: Foot) -> ContactCount { @shoe(foot)?.contacts_made else 0 }

fn Walk.shoe(self, foot: Foot) -> Shoe? {
  match foot {
    :left => @left
    :right => @right
  }
}

// If this fails partway, the store discards the change, so a batch is kept whole or not at all.
pub fn State.record(edit self, batch: Batch, now: Moment) fails Refusal {
  if not @walks.has(batch.walk) and @walks.size() >= max_walks { fail :full }
  var walk = @walks.get(batch.walk) else Walk { first_heard: now }
  var shoe = walk.shoe(batch.foot) else Shoe { id: batch.shoe }
  if shoe.id != batch.shoe { fail :shoe }

  for report in batch.reports {
    invariant extends(@contacts, old @contacts)
    invariant extends(@checks, old @checks)
    invariant extends(@splits, old @splits)

    match report {
      :contact(number, contact) => {
        keep(edit @contacts, batch, number, contact)
        shoe.contacts_made = max(shoe.contacts_made, number)
      }
      :check(number, check) => keep(edit @checks, batch, number, check)
      :split(number, split) => keep(edit @splits, batch, number, split)
      :count(count) => shoe.contacts_made = max(shoe.contacts_made, count)
    }
  }

  match batch.foot {
    :left => walk.left = shoe
    :right => walk.right = shoe
  }

  @walks.put(batch.walk, walk)
}

// A shoe sends a report until it's acknowledged, so an exact repeat is normal.
fn keep<T: Copy + Owned + Equal + store.DiskRow>(
  edit table: Reports<T>,
  batch: Batch,
  number: Int,
  report: T,
) fails Refusal {
  key: (WalkName, Text, Int) = (batch.walk, batch.foot.name, number)
  earlier = table.get(key) else return table.insert(key, report)
  if earlier != report { fail :conflict }
}

// Returns false if there's no such walk.
pub fn State.delete(edit self, name: WalkName) -> Bool {
  if not @walks.has(name) { return false }
  @walks.remove(name)
  _ = @contacts.remove_range(:under(name))
  _ = @checks.remove_range(:under(name))
  _ = @splits.remove_range(:under(name))
  true
}

pub fn State.log(self, name: WalkName) -> WalkLog? {
  walk = try @walks.get(name)
  WalkLog { left: @shoe_log(name, walk, :left), right: @shoe_log(name, walk, :right) }
}

fn State.shoe_log(self, name: WalkName, walk: Walk, foot: Foot) -> ShoeLog {
  shoe: (WalkName, Text) = (name, foot.name)
  var contacts: List<Contact?> = List.filled(walk.contacts_made(foot), none)
  for row in @contacts.all().under(shoe) { contacts[row.key().2 - 1] = row.value() }

  ShoeLog {
    contacts,
    checks: @checks.all().under(shoe).values(),
    splits: @splits.all().under(shoe).map(row => (LapNumber(row.key().2), row.value())),
  }
}

spec fn extends<T: Copy + Owned + Equal + store.DiskRow>(
  table: Reports<T>,
  earlier: Reports<T>,
) -> Bool {
  every key: (WalkName, Text, Int) {
    earlier.row(key) is none or table.row(key) == earlier.row(key)
  }
}
