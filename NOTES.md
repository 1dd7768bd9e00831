# Notes

## Open questions
There are none.

## Rules that must always hold
1. Each active player gets exactly one opponent, or the round's single sit-out.
2. Nobody meets the same opponent twice.
3. Nobody sits out twice.
4. I'm told that no pairing exists only when none does, and never because time ran out or because of my conditions.
5. A pairing that's called the best can't be bettered on its sit-out, its score gaps or its colors, by any that keeps my conditions.
6. When I ask about forcing a pair, the answer has that pair, and keeps all these rules for everyone else.
7. With a memory limit of 128M or more, neither an awkward section nor a stalled sender holds up an easy call, even in the same batch, and however long its line. This holds within the limits that README.md lists under "When memory is short".
8. The reason that I'm given for two players not being paired is true.
9. Every round that I'm shown keeps all my conditions, and no condition overrides a rule.
10. Conditions that are blamed really can't be kept together, and none of them is blamed needlessly.
11. Unless the connection closes, every call in a batch gets exactly one final reply, with its own `index`, and `done` comes after them all.
12. The same call always gets the same answer, unless its time runs out. That's so whether it comes alone or in a batch, and whether or not it has to make room for another call.
13. An idle server never says `busy`.

## Other rules
- Two players have met if either one lists the game. Colors come from each player's own list, and the two lists aren't compared.
- Ids are compared byte for byte. An opponent who isn't in the list is refused, and so is an unknown field, since a misspelling could cause a rematch or a second sit-out.
- White goes to the player who needs it more, and then to the one who is further behind in Whites. If they're alike, the higher-ranked gets the color that they need, or White if they need neither. A board is the other way round only if those colors would break a condition.
- Players are ranked by score, and then by their order in the call. Boards are listed by their higher-ranked player.
- A `what_if` on a section with no legal round is answered `impossible`, and one whose conditions can't be kept `conflict`, unless the pair is a rematch or has an inactive player.
- A mistake in a condition is refused even if the pair is a rematch or has an inactive player. A `null` in place of a list is `bad_call`.
- The `conflict` stage only begins once a legal round is known to exist. Until then the stage is `any_pairing` or `any_forced_pairing`, and `placed` may start again from 0.
- A search is awkward after 128 turns on the helper threads. Among calls that may be easy and have had about as many turns, the lighter lane and then the newest goes first. Large and awkward ones go in the order that they came.
- A deadline counts from when the whole line has been read, so a call that's queued behind another on its connection starts later. A wait for memory to read or decode it counts too, but has no progress reports. If a call couldn't be read and decoded in time, its `out_of_time` comes late.
- A connection is closed if it's silent for a minute, between calls or partway through a line, or if a line takes five minutes to arrive. A last line with no newline gets no reply.
- Only calls that came earlier count toward a full queue, and never a batch's own calls alone. A large section is turned away as it comes, and a smaller one once it's found awkward and would have to wait.
- When stalled senders have to be turned away, the one who holds the most goes first.
- A search waits for its share of memory until its deadline, and meanwhile reports progress, with nobody placed if it hasn't started.
- A batch's searches go on while its replies are unread, and progress reports that would pile up are skipped.
- A shutdown gives searches about three seconds to finish, and answers the rest with `shutting_down`, once for each connection.
