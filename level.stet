// The guarantee that a message is delivered with.

// 0 is at most once, 1 is at least once, and 2 is exactly once.
pub type Level = Int where 0 <= it <= 2

// Lets a claim compare levels where none means "not filed", which is below every level.
pub spec fn rank(level: Level?) -> Int { level else -1 }
