# Grape picking pay sheets

An HTTP service on Postgres for a vineyard that pays by the bin. SPEC.md says what it's for, and
NOTES.md has the rules that it keeps.
