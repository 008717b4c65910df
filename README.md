# minplus
Arrival and service curves, which give the exact worst-case delay and backlog of anything that flows through a chain of servers. SPEC.md describes the package, and NOTES.md has its rules.
