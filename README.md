# topics

A wildcard topic index for a message hub, as a Stet package. SPEC.md says what it's for.
