#!/bin/sh
# Printing is proved for the patterns that `parse` makes. One with a literal "+" would print as a
# wildcard, so a caller mustn't be able to make or change a pattern in any other way.
set -eu
mkdir -p tmp
program=tmp/forged_pattern.stet
trap 'rm -f $program' EXIT

# Checks a caller that runs this statement, and prints what the compiler says.
check() {
  cat > $program <<END
import topics { Pattern, Segment }

fn main() {
  stem = Frozen.of(["+"].map(text => Segment.literal(text)))
  var pattern = Pattern.parse("a")
  $1
  Console.print("{pattern} {stem.size}")
}
END
  stet check $program 2>&1
}

refuses() {
  if report=$(check "$2") || ! echo "$report" | grep -q "error: $1"; then
    printf 'expected the error %s for `%s`, and got:\n%s\n' "$1" "$2" "$report"
    exit 1
  fi
}

check 'pattern = Pattern.parse("b")'
refuses private-field 'pattern = Pattern { stem, has_remainder: false }'
refuses private-field 'pattern.stem = stem'
refuses not-public 'pattern = Pattern.of_topic("+")'
refuses not-public 'pattern = Pattern.with_remainder([:literal("+")])'
