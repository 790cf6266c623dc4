# swarm
Lays out swarm plots, in which every observation is a dot of its own. SPEC.md says what it's to do.
