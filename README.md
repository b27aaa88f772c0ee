# Wipe Test Upload Desk

An HTTP service that takes a counter's output file from a round of wipe tests. SPEC.md says what it's for.
