# Notes

## Open questions
- **What comes first when the goals pull apart?** SPEC.md doesn't rank them. Today the sit-out goes to the lowest score that it can, then scores are kept close, and only then are colors balanced. So colors never make a round impossible, and a player can get one color three times running, which FIDE's Swiss rules would forbid.
- **Should a pairing that was found before the deadline be used?** If time runs out while a legal pairing is being improved, the answer is still "out of time". It carries that pairing, and the arbiter decides.
- **Who may call?** SPEC.md names no accounts and the server keeps nothing, so anyone who can reach the port may.

## Rules that must always hold
1. Each active player gets exactly one opponent, or the round's single sit-out.
2. Nobody meets the same opponent twice.
3. Nobody sits out twice.
4. I'm told that no pairing exists only when none does, and never because time ran out.
5. A pairing that's called the best can't be bettered on its sit-out, its score gaps or its colors.
6. When I ask about forcing a pair, the answer has that pair, and keeps all these rules for everyone else.
7. An awkward section doesn't hold up an easy one.
