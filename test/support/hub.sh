# What the scripts that release a hub share. They start in the package's folder.

package=$PWD
work=$(mktemp -d)
trap 'rm -rf "$work"' EXIT

# Prints README.md's first block of code in this language.
readme_block() {
  awk -v fence='```'"$1" 'is_in && /^```/ { exit } is_in; $0 == fence { is_in = 1 }' \
    "$package/README.md"
}

# Starts a new program with no code, and goes to its folder.
new_hub() {
  stet new "$work/hub" tool > /dev/null
  cd "$work/hub"
  rm -r src/* test
}

# Releases the hub, which has to print just this.
release_prints() {
  stet release > "$work/report" 2>&1 || { cat "$work/report"; exit 1; }

  # A `proved require` on a `pub fn` would have each hub redo much of the proof for its own types,
  # which is slow and may not succeed. Such a function has to be `internal`.
  if grep '^Proved' "$work/report"; then
    echo "This hub has no claims, and had to prove the package's."
    exit 1
  fi

  out/main > "$work/printed"
  printf '%s\n' "$1" | diff - "$work/printed"
}
