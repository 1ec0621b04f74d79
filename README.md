# Door to Door Warning

An HTTP service for a cooperative cyclone exercise. SPEC.md describes it.
