// Lets a test see which keys still take up room.
pub fn keys_of<V: Key + Copy + Owned>(map: MultiMap<Text, V>) -> List<Text> { map.groups.keys() }

test "a key has each of its values once, and is dropped along with the last" {
  var map = MultiMap<Text, Int>.new()
  for value in [1, 2, 1] { map.add("a", value) }
  expect map.values_of("a").sorted() == [1, 2] and map.count_of("a") == 2

  for value in [1, 2] { map.remove("a", value) }
  expect map.values_of("a") == [] and map.count_of("a") == 0 and keys_of(map) == []
}
