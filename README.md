# Whose Bucket Is This

A slapstick mystery beneath the sea ice, played a line at a time in a terminal. See SPEC.md.
