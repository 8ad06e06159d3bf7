# Keeping Council Business Public

An HTTP messaging service for a parish council. SPEC.md says what it's for, and NOTES.md has its rules.
