// A map from each key to a set of values. A key is dropped along with its last value.

pub type MultiMap<K: Key + Copy + Owned, V: Key + Copy + Owned> {
  pub readonly sets: Map<K, Set<V>>,
}
  claim every _, values in @sets { not values.is_empty() }

pub fn MultiMap.new() -> MultiMap<K, V> { MultiMap { sets: Map() } }

pub fn MultiMap.has(self, key: K, value: V) -> Bool {
  @sets.get(key) is some(values) and values.has(value)
}

pub fn MultiMap.add(edit self, key: K, value: V) {
  claim every k: K, v: V {
    @has(k, v) == ((k == key and v == value) or (old self).has(k, v))
  }

  claim every k: K { @sets.has(k) == (k == key or (old @sets).has(k)) }

  @sets.get_or_insert(key, Set()).add(value)
}

pub fn MultiMap.remove(edit self, key: K, value: V) {
  claim every k: K, v: V {
    @has(k, v) == ((k != key or v != value) and (old self).has(k, v))
  }

  claim every k: K { k == key or @sets.has(k) == (old @sets).has(k) }
  claim if @sets.has(key) { (old @sets).has(key) }

  edit values = @sets.get(key) else return
  values.swap_remove(value)
  if values.is_empty() { @sets.swap_remove(key) }
}
