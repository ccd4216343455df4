# distant

Removes large repeats from a file, however far apart they are. SPEC.md describes it.
