// Gives a table's memory back once most of it is spare.
//
// A Map keeps its capacity, so a burst of keys or sources would otherwise hold its memory for good.
// A SortedMap keeps the room of the entries that are removed from it, unless it's emptied or they
// were hundreds. That's little for one map, but every key has its own.

import sorted { SortedMap }

// The most entries that a table has had since it was last shrunk, as of its last removal.
internal type Peak { entries: Int }

internal fn Peak.new() -> Peak { Peak { entries: 0 } }

// Call this after removing entries from a Map, with how many they were.
internal fn Peak.trim<K: Key + Owned, V: Owned>(edit self, edit map: Map<K, V>, removed: Int) {
  claim every key: K { identical(map.get(key), (old map).get(key)) }

  if @record_removal(map.size, removed) { map.shrink_to_fit() }
}

// The same for a SortedMap.
internal fn Peak.trim_sorted<V: Owned>(edit self, edit map: SortedMap<Int, V>, removed: Int) {
  proved require map.is_valid()
  claim map.is_valid() and identical(map.entries(), (old map).entries())

  if @record_removal(map.size, removed) { rebuild(edit map) }
}

// Records a removal. Returns true if less than a quarter of the peak is left, and then starts again
// from that, since the caller will shrink the table.
fn Peak.record_removal(edit self, left: Size, removed: Int) -> Bool {
  @entries = max(@entries, left + removed)
  if left * 4 >= @entries { return false }
  @entries = left
  true
}

// The values are moved and not copied, since an accumulator may be large.
fn rebuild<V: Owned>(edit map: SortedMap<Int, V>) {
  proved require map.is_valid()
  claim map.is_valid() and identical(map.entries(), (old map).entries())

  var rest = replace(edit map, SortedMap.new())
  while rest.pop_first() is some(entry) {
    invariant map.is_valid() and rest.is_valid()
    invariant identical(map.entries() + rest.entries(), (old map).entries())

    prove (old map).entries()[map.size].key == entry.key
    prove every i, moved in map.entries() { moved.key == (old map).entries()[i].key }
    prove every moved in map.entries() { moved.key < entry.key }
    proof sorted.ranges_split_at_key(map.entries(), sorted.wrap_key([], entry.key))
    prove identical(sorted.entries_below(map.entries(), entry.key), map.entries())
    prove sorted.entries_above(map.entries(), entry.key).is_empty()
    _ = map.put(entry.key, take entry.value)
  }
}
