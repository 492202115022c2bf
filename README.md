# saturation

Half-precision pressure–temperature tables for refrigerants. SPEC.md describes the package, and NOTES.md has its rules.
