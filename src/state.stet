// The stored data, and the rules that every change to it has to pass.
import server/saved_state { Tx }
import server/store { OnDisk, Table }

const name_bytes = ascii_set_where(c => c is 'a'..='z' | 'A'..='Z' | '0'..='9' | '-' | '_' | '.')

// A customer's id, or a statement's file name.
pub type Name = Text where 1 <= it.size <= 128 and it.bytes.all(byte => name_bytes.has(byte))

pub data CustomerKey { hash: [u8; 32] }
pub data KeyIndexes { hash: store.Index<[u8; 32]> }

pub KeyIndexes is store.Indexes<Text, CustomerKey> {
  fn add_keys(edit self, _customer: Text, key: CustomerKey) { @hash.add_unique(key.hash) }
}

pub type State {
  pub keys: Table<Text, CustomerKey, OnDisk, KeyIndexes> = Table(),  // by customer
}

pub State is store.Tables

pub const database = saved_state.Database<State>.new()

pub State is saved_state.Stored {
  fn rules(_before: State, after: State, edit _tx: Tx) {
    // A new table won't compile until it's listed here.
    State { keys: _ } = after
  }
}
