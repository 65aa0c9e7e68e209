// A Map or a Set keeps its room when entries are removed. An index has many of them, and if each
// stayed as large as it ever was, its memory would grow without limit.

// The most entries that one table has been seen with since it was last shrunk.
pub type Peak { size: Size }

pub fn Peak.new() -> Peak { Peak { size: 0 } }

// Takes the table's size after a removal, and says whether to shrink it now. Waiting until three
// quarters have gone means that those removals pay for the work.
pub fn Peak.should_shrink(edit self, size: Size) -> Bool {
  is_mostly_empty = size <= @size / 4
  if is_mostly_empty or size > @size { @size = size }
  is_mostly_empty
}
