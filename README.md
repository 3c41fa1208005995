# The Common Woad Vat

A communal dye yard, played over TCP with any line-by-line client. SPEC.md has the idea.
