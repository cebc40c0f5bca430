// What the store's tables lack.
import server/store

// The store's own `remove_range_by` returns the rows, and a proof can't tell which it leaves.
pub fn remove_all<K: store.SavedKey, V: Copy + Owned + Equal, By: store.Indexes<K, V>>(
  edit table: store.Table<K, V, store.InMemory, By>,
  keys: [K],
) {
  claim every key: K {
    table.row(key) == if keys.has(key) { none } else { (old table).row(key) }
  }

  for each in keys { table.remove(each) }
}
