# Workers Calling Workers

A request broker for render services that call each other. SPEC.md has the brief.
