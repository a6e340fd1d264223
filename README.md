# shim

Chooses how many iron plates go in each pocket of an imaging magnet, to even out its field.
SPEC.md has the brief, and NOTES.md the rules.
