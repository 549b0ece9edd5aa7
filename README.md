# globe
Divides a sphere into the regions nearest each site. SPEC.md describes it, and NOTES.md lists its rules.
