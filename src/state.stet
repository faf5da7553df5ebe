// The saved data. Only what the shoes reported is stored, and verdicts are worked out when the
// coach asks, so the order in which reports arrive can't matter.
import server/saved_state
import server/store
import ./reports { Batch, ContactCount, Foot, ShoeId, WalkName }

const max_walks = 10_000

pub data Shoe { id: ShoeId, contacts_made: ContactCount = 0 }
pub data Walk { first_heard: Moment, left: Shoe? = none, right: Shoe? = none }

pub type Refusal =
  | shoe  // Another shoe already reports for this foot, or this one has restarted.
  | full  // There's no room for another walk.

pub type State {
  pub readonly walks: store.Table<WalkName, Walk> = store.Table(max_rows: max_walks),
}

pub State is store.Tables

pub State is saved_state.Stored {
  fn rules(_before: State, _after: State, edit _tx: saved_state.Tx) {}
}

pub const database = saved_state.Database<State>.new()

pub fn Walk.contacts_made(self, foot: Foot) -> ContactCount { @shoe(foot)?.contacts_made else 0 }

fn Walk.shoe(self, foot: Foot) -> Shoe? {
  match foot {
    :left => @left
    :right => @right
  }
}

// If this fails partway, the store discards the change, so a batch is kept whole or not at all.
pub fn State.record(edit self, batch: Batch, now: Moment) fails Refusal {
  if not @walks.has(batch.walk) and @walks.size() >= max_walks { fail :full }
  var walk = @walks.get(batch.walk) else Walk { first_heard: now }
  var shoe = walk.shoe(batch.foot) else Shoe { id: batch.shoe }
  if shoe.id != batch.shoe { fail :shoe }

  for report in batch.reports {
    match report {
      :count(count) => shoe.contacts_made = max(shoe.contacts_made, count)
    }
  }

  match batch.foot {
    :left => walk.left = shoe
    :right => walk.right = shoe
  }

  @walks.put(batch.walk, walk)
}
