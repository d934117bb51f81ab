# twocard

Builds one memory card that an old field player and a modern tablet can both read. SPEC.md has the
brief, and NOTES.md has the rules.
