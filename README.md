# Standing on Papa's Shoes

Turns two people's heights into six pop-up cards, one per step of a waltz. SPEC.md has the brief.
