# lsystem

A Stet package that grows bracketed sequences of your own symbols by parallel rewriting. SPEC.md says what it's for.
