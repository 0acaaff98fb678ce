# Where the Loss Lands

An HTTP service on Postgres that passes a hypothetical loss through a network of reinsurance
contracts. SPEC.md has the brief, and NOTES.md has the rules.
