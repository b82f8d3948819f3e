# Fewest Expected Output Files

An HTTP store of expected test outputs. SPEC.md says what it's for.
