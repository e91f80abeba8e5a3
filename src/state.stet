// The stored data, and the rules that every change to it has to pass.
import server/saved_state { Tx }
import server/store
import ./pen { Pen }

const max_pens = 500

pub type State { pub pens: store.Table<Text, Pen> = store.Table() }
pub State is store.Tables

pub const database = saved_state.Database<State>.new()

pub State is saved_state.Stored {
  keeps_members = true

  fn rules(_before: State, after: State, edit tx: Tx) {
    // A new table won't compile until it's listed here.
    State { pens } = after

    tx.guard_rule(
      "a farm has at most 500 pens",
      pens.size() <= max_pens,
      message: "The farm has too many pens.",
    )
  }
}
