# misere

Finds multiplication tables for heap games in which the last move loses. See SPEC.md.
