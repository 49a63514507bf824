# Due When the Bus Returns

An HTTP service on Postgres for a mobile library that serves Sámi communities. SPEC.md says what it's for.
