# Notes

## Open questions
- **What comes first when the goals pull apart?** SPEC.md doesn't rank them. Today the sit-out goes to the lowest score that it can, then scores are kept close, and only then are colors balanced. So colors never make a round impossible, and a player can get one color three times running, which FIDE's Swiss rules would forbid.
- **Should a pairing that was found before the deadline be used?** If time runs out while a legal pairing is being improved, the answer is still "out of time". It carries that pairing, and the arbiter decides.
- **What is an easy section?** SPEC.md doesn't say. Today it's one of up to 1,024 players whose search is short. A larger one takes equal turns with the awkward ones, even if it's ordinary, and so does a what-if of nearly 1,000 players once its two searches have gone on for a while.
- **How much memory will the server have?** SPEC.md doesn't say. When it's short, today easy sections come first: large ones are searched fewer at a time, and long calls wait unread, with no progress reports.
- **Who may call?** SPEC.md names no accounts and the server keeps nothing, so anyone who can reach the port may.

## Rules that must always hold
1. Each active player gets exactly one opponent, or the round's single sit-out.
2. Nobody meets the same opponent twice.
3. Nobody sits out twice.
4. I'm told that no pairing exists only when none does, and never because time ran out.
5. A pairing that's called the best can't be bettered on its sit-out, its score gaps or its colors.
6. When I ask about forcing a pair, the answer has that pair, and keeps all these rules for everyone else.
7. An awkward section doesn't hold up an easy one.
8. The reason that I'm given for two players not being paired is true.

## Other rules
- Two players have met if either one lists the game. Colors come from each player's own list, and the two lists aren't compared.
- Ids are compared byte for byte. An opponent who isn't in the list is refused, and so is an unknown field, since a misspelling could cause a rematch or a second sit-out.
- White goes to the player who needs it more, and then to the one who is further behind in Whites. If they're alike, the higher-ranked gets the color that they need, or White if they need neither.
- Players are ranked by score, and then by their order in the call. Boards are listed by their higher-ranked player.
- The same call always gets the same answer, unless its time runs out.
- A `what_if` on a section with no legal round is answered `impossible`, unless the pair is a rematch or has an inactive player.
- A deadline counts from when the whole call has been read, so a call that's queued behind another on its connection starts later. A wait for memory to read it counts too, but has no progress reports. If a call couldn't be read and decoded in time, its `out_of_time` comes late.
- A call that has waited a minute or two for memory to be read is answered `busy`. One that takes five minutes to arrive is dropped, and a last line with no newline gets no reply.
- A search waits for memory until its deadline, and meanwhile reports progress with nobody placed. It's answered `busy` if the sections that are already waiting fill three sixteenths of the memory limit.
- A call that needs over half of the memory limit is answered `too_large` at once.
- A shutdown gives searches about three seconds to finish, and answers the rest with `shutting_down`.
- A connection that's silent for a minute between calls is closed.
