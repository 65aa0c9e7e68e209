// Files map tiles among cars, at full size. A tile's `+` stands for any car, and each of its digits
// is shared by a quarter of the tiles. test/speed.sh runs it.
import topics { Change, Level, Pattern, TopicIndex }

const crowd = 200_000
const leavers = 10_000
const time_limit = 10s

// The client's number as nine digits in base 4, lowest first.
fn tile(client: Int) -> Text {
  digits = List.filled_by(9, at => "{(client >> (2 * at)) & 3}")
  "cars/+/{digits.join("/")}"
}

type Unexpected { wanted: Text }

Unexpected is Shown {
  fn text(self) -> Text { "expected {@wanted}" }
}

fn check(is_right: Bool, wanted: Str) {
  if not is_right { fail Unexpected { wanted } }
}

// Subscribes with no level to a pattern that covers no other, and that no other covers.
fn file_alone(edit index: TopicIndex<Text>, name: Text, text: Str) {
  pattern = Pattern.parse(text)
  check(index.subscribe(name, pattern) == Change { appeared: Set.of([pattern]) }, "{text} alone")
}

fn index_of_cars(ending: Str) -> TopicIndex<Text> {
  var index = TopicIndex<Text>.new()
  for car in 0..crowd { file_alone(edit index, "car {car}", "cars/v{car}{ending}") }
  index
}

fn file_cars_first(car_ending: Str, tile_ending: Str, recipients: [Text]) {
  start = Clock.monotonic()
  var index = index_of_cars(car_ending)
  for client in 0..crowd {
    file_alone(edit index, "client {client}", tile(client) + tile_ending)
    check(Clock.monotonic() - start < time_limit, "to file the tiles within {time_limit}")
  }

  check(index.covering().size == 2 * crowd, "every pattern to be a covering one")
  found = index.lookup("cars/v7/3/2/1/0/0/0/0/0/0").map(recipient => recipient.subscriber)
  check(found.sorted() == recipients, "just {recipients}")

  for client in 0..leavers {
    pattern = Pattern.parse(tile(client) + tile_ending)
    change = index.unsubscribe("client {client}", pattern)
    check(change == Change { disappeared: Set.of([pattern]) }, "just {pattern} to disappear")
  }

  elapsed = Clock.monotonic() - start
  check(elapsed < time_limit, "to end the tiles within {time_limit}")
  Console.print("cars/vN{car_ending}, and then {tile(27)}{tile_ending}: {elapsed.ms()} ms")
}

fn replacing(gone: Pattern, come: Pattern, level: Level) -> Change {
  Change {
    appeared: Set.of([come]),
    disappeared: Set.of([gone]),
    nonzero_levels: Map.of_pairs([(come, level)]),
  }
}

fn cover_one_among_the_cars() {
  var index = index_of_cars("/#")
  (anns, bos) = (Pattern.parse("cars/v7/3/2/1/0/0/0/0/0/0"), Pattern.parse(tile(27)))
  joined = index.subscribe("ann", anns, 1)
  check(joined.appeared == Set.of([anns]) and joined.level_of(anns) == 1, "ann's to appear at 1")
  check(index.subscribe("bo", bos, 1) == replacing(anns, bos, 1), "bo's to replace ann's")
  check(index.unsubscribe("bo", bos) == replacing(bos, anns, 1), "ann's to replace bo's")
}

fn main() {
  for tile_ending in ["", "/#"] {
    file_cars_first("/#", tile_ending, ["car 7", "client 27"])
    file_cars_first("/cmd", tile_ending, ["client 27"])
  }

  cover_one_among_the_cars()
}
