// A SortedMap keeps the room of the entries that are removed from it, unless it's emptied or they
// were hundreds. That's little for one map, but every key has its own.

import sorted { SortedMap }

// The most entries that a map has had since it was last rebuilt, as of its last removal.
internal type Peak { entries: Int }

internal fn Peak.new() -> Peak { Peak { entries: 0 } }

// Call this after removing an entry. It frees the map's spare room once that's most of it.
internal fn Peak.trim<V: Owned>(edit self, edit map: SortedMap<Int, V>) {
  proved require map.is_valid()
  claim map.is_valid() and identical(map.entries(), (old map).entries())

  @entries = max(@entries, map.size + 1)
  if map.size * 4 >= @entries { return }
  rebuild(edit map)
  @entries = map.size
}

// The values are moved and not copied, since an accumulator may be large.
fn rebuild<V: Owned>(edit map: SortedMap<Int, V>) {
  proved require map.is_valid()
  claim map.is_valid() and identical(map.entries(), (old map).entries())

  var rest = replace(edit map, SortedMap.new())
  while rest.pop_first() is some(entry) {
    invariant map.is_valid() and rest.is_valid()
    invariant identical(map.entries() + rest.entries(), (old map).entries())

    prove (old map).entries()[map.size].key == entry.key
    prove every i, moved in map.entries() { moved.key == (old map).entries()[i].key }
    prove every moved in map.entries() { moved.key < entry.key }
    proof sorted.ranges_split_at_key(map.entries(), sorted.wrap_key([], entry.key))
    prove identical(sorted.entries_below(map.entries(), entry.key), map.entries())
    prove sorted.entries_above(map.entries(), entry.key).is_empty()
    _ = map.put(entry.key, take entry.value)
  }
}
