// A map from each key to a set of values. A key is dropped along with its last value.

import ./peak { Peak }

pub type MultiMap<K: Key + Copy + Owned, V: Key + Copy + Owned> { groups: Map<K, Group<V>> }
  claim every _, group in @groups { not group.values.is_empty() }

type Group<V: Key + Copy + Owned> { values: Set<V> = Set(), peak: Peak = Peak.new() }

pub fn MultiMap.new() -> MultiMap<K, V> { MultiMap { groups: Map() } }

pub fn MultiMap.has(self, key: K, value: V) -> Bool {
  @groups.get(key) is some(group) and group.values.has(value)
}

// Returns a key's values, each once.
pub fn MultiMap.values_of(self, key: K) -> List<V> {
  claim every value: V { result.has(value) == @has(key, value) }
  claim result.all_distinct(value => value)

  if @groups.get(key) is some(group) { group.values.keys() } else { [] }
}

pub fn MultiMap.count_of(self, key: K) -> Size {
  if @groups.get(key) is some(group) { group.values.size } else { 0 }
}

pub fn MultiMap.add(edit self, key: K, value: V) {
  claim every k: K, v: V {
    @has(k, v) == ((k == key and v == value) or (old self).has(k, v))
  }

  claim every k: K { @groups.has(k) == (k == key or (old @groups).has(k)) }

  @groups.get_or_insert(key, Group {}).values.add(value)
}

pub fn MultiMap.remove(edit self, key: K, value: V) {
  claim every k: K, v: V {
    @has(k, v) == ((k != key or v != value) and (old self).has(k, v))
  }

  claim every k: K { k == key or @groups.has(k) == (old @groups).has(k) }
  claim if @groups.has(key) { (old @groups).has(key) }

  edit group = @groups.get(key) else return
  group.values.swap_remove(value)
  if group.values.is_empty() {
    @groups.swap_remove(key)
  } else if group.peak.should_shrink(group.values.size) {
    group.values.shrink_to_fit()
  }
}
