# thresholds

Disjoint sets in which every union has a level. SPEC.md says what it's for.
