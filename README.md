# Implied Volatility Desk

An HTTP service that keeps a risk team's option quotes in Postgres. SPEC.md describes it.
