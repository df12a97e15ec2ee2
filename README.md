# Copying robot cell programs

An HTTP service, on Postgres, that copies robot routines between work cells. SPEC.md says what it's for, and NOTES.md has its rules.
