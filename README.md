# Mansion room head counts

A server that keeps count of the people in each room of a mansion. SPEC.md says what it's for.
