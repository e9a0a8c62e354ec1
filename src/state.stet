// The stored data, and the rules that every change to it has to pass.
import time
import server/saved_state { Tx }
import server/store { OnDisk, Table }

const name_bytes = ascii_set_where(c => c is 'a'..='z' | 'A'..='Z' | '0'..='9' | '-' | '_' | '.')

// A customer's id, or a statement's file name.
pub type Name = Text where 1 <= it.size <= 128 and it.bytes.all(byte => name_bytes.has(byte))

pub data CustomerKey { hash: [u8; 32] }
pub data KeyIndexes { hash: store.Index<[u8; 32]> }

pub KeyIndexes is store.Indexes<Text, CustomerKey> {
  fn add_keys(edit self, _customer: Text, key: CustomerKey) { @hash.add_unique(key.hash) }
}

pub const max_statement_size = 8 << 20

pub type FileSize = Int where 0 <= it <= max_statement_size

// A statement's customer, date and file name.
pub type Key = (Text, time.Date, Text)

// What was uploaded, which never changes.
pub data Original { size: FileSize, sha256: [u8; 32], media_type: Text, uploaded_at: Moment }

pub data Statement { original: Original, family: Text }

pub type State {
  pub keys: Table<Text, CustomerKey, OnDisk, KeyIndexes> = Table(),  // by customer
  pub statements: Table<Key, Statement, OnDisk> = Table(),
  pub pages: Table<(Text, Int), List<u8>, OnDisk> = Table(),  // each family's base, in order
}

pub State is store.Tables

pub const database = saved_state.Database<State>.new()

pub State is saved_state.Stored {
  fn rules(before: State, after: State, edit tx: Tx) {
    // A new table won't compile until it's listed here.
    State { keys: _, statements, pages } = after

    originals_fixed = statements.all_changes(before.statements, (_, was, now) => {
      was is none or now is none or was?.original == now?.original
    })

    tx.guard_rule("a statement is never replaced by another", originals_fixed)

    bases_fixed = pages.all_old_rows(before.pages, _ => false)
    tx.guard_rule("a base never changes", bases_fixed)
  }
}
