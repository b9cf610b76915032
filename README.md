# Corn Contracts and Loads

A grain elevator's HTTP service, on Postgres. SPEC.md says what it's for.
