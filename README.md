# Quinceañera Table Plan
A library for a Go program that seats a large family celebration. SPEC.md says what it's for.
