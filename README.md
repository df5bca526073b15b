# Salmon pen transfer approval

An HTTP service that approves moving farmed salmon between pens. SPEC.md has the brief.
