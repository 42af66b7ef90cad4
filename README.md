# unknowns

Rewrites a condition between systems that treat missing values differently, so that it selects the
same records. SPEC.md describes it.
