# rigidity
Tells whether a framework of fixed-length bars holds its shape in the plane, by the pebble game. SPEC.md has the brief.
