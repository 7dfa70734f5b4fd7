# Envelope Line Reconciler
A server that follows each envelope along a mail inserting line, and lists those to pull or reprint. SPEC.md describes it.
