# Everywhere It Could Run

An HTTP service on Postgres that follows where virtual machines can move or fail over, and prices the hosts that licensed software could run on. SPEC.md says what it's for.
