// The stored data, and the rules that every change to it has to follow.
import server/saved_state { Tx }
import server/store

pub const curator_role = 1

const barcode_bytes = ascii_set_where(c => c is 'a'..='z' | 'A'..='Z' | '0'..='9' | '-' | '_' | '.')

// A barcode is used in paths, so it has no slash and can't be "." or "..".
pub type Barcode = Text
  where 1 <= it.size <= 64 and it[0] != '.' and it.bytes.all(byte => barcode_bytes.has(byte)),
    "must be 1 to 64 letters, digits, hyphens, underscores or dots, and not begin with a dot"

pub type Remark = Text where it.size <= 1_000

pub data Specimen { species: Int, details: Remark }

pub type State {
  pub specimens: store.Table<Text, Specimen> = store.Table(),  // by barcode
  pub last_species_id: Int = 0,
}

pub State is store.Tables

pub const database = saved_state.Database<State>.new()

pub State is saved_state.Stored {
  keeps_members = true

  fn rules(before: State, after: State, edit tx: Tx) {
    State { specimens, last_species_id: _ } = after

    none_is_lost = specimens.all_changes(before.specimens, (_, _, specimen) => specimen is not none)
    tx.guard_rule("no specimen is lost", none_is_lost)
  }
}
