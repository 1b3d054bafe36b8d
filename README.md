# escalate

Stops an overdue command through a ladder of signals. SPEC.md describes it.
