// A wildcard topic index for a message hub.

pub module
