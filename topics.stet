// A wildcard topic index for a message hub.

pub module

import ./pattern

pub type Segment = pattern.Segment

pub type Pattern = pattern.Pattern
pub type PatternError = pattern.PatternError
