# steamsearch

Finds the table entries on either side of each pressure, and stays quick on tables that are too large for the cache. SPEC.md describes it.
