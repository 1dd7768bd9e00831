# Tournament Pairing Desk

A TCP server that pairs the next round of chess tournament sections, under the arbiter's conditions if there are any, and explains why two players weren't paired. Each call brings the whole section, and the server keeps nothing. It has no sign-in or encryption, so listen where only arbiters can reach it.

    stet build
    tmp/main --listen 127.0.0.1:9000

Each call and each reply is one line of JSON. From bash:

    exec 3<>/dev/tcp/127.0.0.1/9000
    players='[{"id":"ann","score":1},{"id":"bob","score":1},{"id":"cy","score":0}]'
    echo '{"call":"pair","section":"A","players":'$players'}' >&3; head -n 1 <&3
    # {"status":"paired","section":"A","boards":[{"white":"ann","black":"bob"}],"sit_out":"cy"}
    echo '{"call":"what_if","section":"A","pair":["ann","cy"],"players":'$players'}' >&3; head -n 1 <&3
    # {"status":"explained","section":"A","reason":"higher_sit_out",…

A connection's lines are answered in order. **To pair many sections at once, send them as a [batch](#batches),** or open a connection for each. Hanging up ends a search.

## Calls
| Field | |
|-|-|
| `call` | `pair` or `what_if` |
| `section` | A name of up to 200 bytes, which the replies repeat |
| `players` | Up to 2,000 players |
| `pair` | Only for `what_if`: the ids of the two players |
| `conditions` | Up to 200 [conditions](#conditions) that the round has to keep. Empty by default |
| `deadline_ms` | How long to search: 30000 by default, and at most an hour |

| A player's field | |
|-|-|
| `id` | Up to 100 bytes |
| `score` | 0 to 200, in half points |
| `games` | Past games, oldest first, such as `[{"opponent":"bob","color":"white"}]`. The color is this player's. Empty by default |
| `sat_out` | `true` if they have sat out before |
| `active` | `false` if they don't play this round. Keep past opponents in the list this way |

## Conditions
| Condition | |
|-|-|
| `{"kind":"apart","players":["ann","bob","cy"]}` | No two of these meet. It names at least two |
| `{"kind":"color_limit"}` | Every color need of 9 (see [The best round](#the-best-round)) is met, though such a player may sit out. An optional `players` list, of at least one, confines it to them |
| `{"kind":"board","white":"ann","black":"bob"}` | These two play each other, with these colors |
| `{"kind":"sit_out","player":"cy"}` | This player sits out |

Going on from the example above:

    apart='{"kind":"apart","players":["ann","bob"]}' limit='{"kind":"color_limit"}' rest='{"kind":"sit_out","player":"cy"}'
    echo '{"call":"pair","section":"A","players":'$players',"conditions":['$apart,$limit']}' >&3; head -n 1 <&3
    # {"status":"paired","section":"A","boards":[{"white":"ann","black":"cy"}],"sit_out":"bob"}
    echo '{"call":"pair","section":"A","players":'$players',"conditions":['$apart,$limit,$rest']}' >&3; head -n 1 <&3
    # {"status":"conflict","section":"A","message":"No legal round keeps these conditions together: ann and bob are kept apart; cy sits out.","conditions":[0,2]}

Conditions may overlap or repeat, and a `players` list may have inactive players, so the same one can be sent all season. An id that isn't in the section, or is named twice in one condition, is `bad_section`. An unknown kind or field, too short a list or too many conditions is `bad_call`.

A condition never overrides a rule. So a fixed rematch, a board or sit-out for an inactive player, a second sit-out, and a sit-out among an even number are each a conflict of one condition.

A conflict's `conditions` are positions in the call's list, from 0, ascending. No legal round keeps all of those, but take any one away and some legal round keeps the rest of them. The list may have other conflicts too, so call again after mending one.

## Batches
`{"call":"batch","calls":[…]}` has 1 to 100 `pair` or `what_if` calls, each written as it is alone, with its own conditions and deadline. Two may name the same section. Going on from the first example:

    a='{"call":"pair","section":"A","players":'$players'}'
    b='{"call":"pair","section":"B","players":[{"id":"dee","score":0},{"id":"eve","score":0}]}'
    echo '{"call":"batch","calls":['$a,$b']}' >&3; head -n 3 <&3
    # {"status":"paired","index":0,"section":"A","boards":[{"white":"ann","black":"bob"}],"sit_out":"cy"}
    # {"status":"paired","index":1,"section":"B","boards":[{"white":"dee","black":"eve"}]}
    # {"status":"done","calls":2}

Each call gets its usual replies, progress included, with its position in the list, from 0, as their `index`. **They can come in any order,** since the calls run side by side. `done` comes after every call's final reply, and the connection is then ready for the next line.

Every deadline counts from when the line was read, and the calls share the cores as they would on separate connections. So a call's answer is the one that it would get alone unless its time runs out. Give large sections more time than they need alone: on four cores, 100 sections of 2,000 players take about a minute, and most finish late in it.

A `bad_section` or `too_large` is only that call's reply. If any call would be `bad_call` alone, or the list is empty, too long or has a batch in it, the line gets one `bad_call` and nothing in it is answered. The 16 MiB limit is for the whole line. An error that closes the connection, such as `busy` for any one call, has no `index`. No `done` follows it, and the calls that haven't been answered never are. Hanging up ends the whole batch.

**Read the replies as they come.** If they go unread for a minute, the connection may be reset, and they're all lost.

## Replies
| `status` | |
|-|-|
| `progress` | Sent up to four times a second, until one of the others. In this `stage`, `placed` of the `players` have a place after `elapsed_ms` |
| `paired` | The best round: its `boards`, and `sit_out` if the number of active players is odd |
| `impossible` | No legal round exists, even with no conditions. Each of the `groups` has an odd size, so it needs an opponent from outside, and there are too few `outsiders` that they may still play. A `null` stands for the sit-out, and `message` says it in words |
| `conflict` | Legal rounds exist, but none keeps every condition. `conditions` says which are to blame, and `message` describes them |
| `out_of_time` | The deadline came during `stage`. `best_so_far`, if it's there, is a legal round that keeps the conditions but may not be the best. For `what_if` it has the pair |
| `explained` | The answer to `what_if`, with a `reason` and a `message` |
| `done` | Each of a batch's `calls` has had its final reply |
| `error` | A `code` and a `message`. After `bad_section` and `too_large` (for the server's memory limit) the connection stays open. It closes after `bad_call`, `too_long` (over 16 MiB, or more than the server can hold even when it's idle), `busy` and `shutting_down` |

The stages are `any_pairing` and `best_pairing`, and then for `what_if`, `any_forced_pairing` and `best_forced_pairing`. If only the conditions stand in the way of a round, the last stage is `conflict`, which works out the ones to blame. There `placed` rises and falls as each set of them is tried.

| `reason` | Also in the reply |
|-|-|
| `rematch`, `inactive` | Nothing |
| `strands_others` | The `best` round, and the `shortage` that the pair would cause even with no conditions, in the form of `impossible` |
| `against_conditions` | The `best` round, and the `conditions` that conflict among the legal rounds that have the pair |
| `higher_sit_out`, `wider_score_gaps`, `worse_colors`, `equally_good`, `already_paired` | The `best` and `forced` rounds, each with its `pairing` and `measures`, and the `changes`: each `player` whose opponent differs, `before` and `after`. An empty place is the sit-out |

## The best round
Among the legal rounds that keep every condition, it has the least of each of these measures in turn. They count fixed boards and a chosen sit-out too.
1. `sit_out_score`: the score of the player who sits out.
2. `squared_gaps`: the sum of each board's score gap, squared.
3. `color_clashes`: the sum of the needs for a color that go unmet. A need is 9 for a player who is two or more games behind in that color, or else had the other one twice running. Otherwise it's 3 for being one game behind, and 1 for simply alternating.

Of equally good forced rounds, `what_if` shows one that changes the fewest boards, and then keeps the sit-out if it can.

The search is Edmonds' blossom algorithm, which is exact. An ordinary section takes a few milliseconds with 200 players, and from a quarter of a second to two seconds with 2,000. The most awkward that we could construct takes 17 seconds. A `what_if` takes twice as long.

Working out a conflict takes about 25 quick searches if one of 200 conditions is to blame, and over 200 if they all are. That's up to a tenth of a second with 128 players, and from 1 to 30 seconds with 2,000.

## Busy days
A section of up to 128 players is paired as soon as it's read. Larger ones, and the search for any section's conflict, take turns on helper threads, in three lanes: up to 512 players, up to 1,024, and the rest. A search that goes on for long moves to a heavier lane, and each only queues behind its own lane. On four cores, beside 48 sections of 1,999 players, one of 129 takes about 5 ms and one of 1,000 about 150 ms.

## When memory is short
`STET_MEMORY=2G` sets a memory limit. A search of more than 128 players waits until its share is free, and so does one with conditions, however small its section is. A `pair` of 2,000 players needs about 65 MB and a `what_if` twice that. Awkward sections get a quarter of the limit between them, so allow 256 MB for each such `pair` that should be searched at the same time.

With 128M or more, easy calls go first:
- **An awkward search gives way** to a call that has had less time, or to a line that needs the room. It keeps its deadline and its best round so far, reports progress, and later goes on from where it was, to the same answer.
- **A stalled sender holds up nobody.** One who sends under 8 KiB in half a second has stalled, and may go on later. They're turned away as `busy` only if another call needs the room.
- **An idle server never says `busy`.** If it can't hold a line, it sends `too_long` and closes, so send less at once or raise the limit. Decoding takes about three times a line's size for games, and seven for lists of short ids. At 128M, that allows 16 MiB of games, or about 12 MiB of such lists. At 32M, any line of over 8 MiB may be `too_long`.

These limits remain. The numbers are for 128M, and those about memory grow with the limit.
- **A section of over 1,024 players may wait behind awkward ones,** however quick it is.
- **Easy calls may wait for each other.** Only one line of over 512 KiB is read at a time, so a slow sender who hasn't stalled delays other such lines.
- **It takes time to find that a section is awkward, or that a sender has stalled.** Until then they share the cores or the reading with easy calls, and 128M only runs two cores. Beside 99 new awkward sections of 1,024, a level section takes about a second, and one that takes 0.1 s alone can take over five. A stalled sender can cost a long line half a second.
- **The queue is finite.** Awkward sections that are waiting may hold a quarter of the limit, which is about 160 of 2,000 players, or 28 with nine rounds played. Past that, another connection's awkward call is `busy`. While large sections hold over an eighth, a line of over 256 KiB waits for them to be answered, until one has been searched for about a second.
- **A line has to fit beside the sections that are waiting.** One of 16 MiB of games fits beside a full queue, but one of 11 MiB of short ids only beside a few sections. No line of over 256 KiB is read while sections hold 5/16 of the limit, as 60 of 1,024 players with nine rounds do until they're answered or found awkward. A line that waits a minute is `busy`, and so at once is one that could hardly fit even alone.
- **Hundreds of long lines at once,** or replies that are left unread, can still run the server out of memory. The calls that are stopped get `busy`.

## What's proved, and what's tested
**Proved,** for sections of every allowed size, whether a call comes alone or in a batch. The proofs start once a call's JSON has been read, and stop before its reply is written as JSON.
- A call gets `bad_section` only if there's a mistake in its players, its conditions or its `pair`.
- In every round, only the active players take part. Each has exactly one opponent or the single sit-out. Nobody meets a past opponent, nobody sits out again, and every condition is kept.
- A section, or a forced pair, is said to have no legal round only if it has none even with no conditions. So running out of time never gives that answer.
- Conditions are only blamed if there's a legal round without them. No legal round keeps all that are blamed, and with any one taken away, some legal round keeps the rest. For `against_conditions`, that's among the rounds that have the pair.
- No legal round that keeps the conditions, with any choice of colors, beats a `paired` or `best` round on the three measures. None that has the pair beats a `forced` round.
- A `forced` round, and a what-if's `best_so_far`, has a board with the two ids in the call.
- A `reason` is true, and comes with the fields in the table above. The `measures` are right, and `changes` lists just the players whose opponent or color differs, with the right `before` and `after`.
- White goes to the player who needs it more, with ties settled as NOTES.md says. Someone who is two games ahead in a color only gets it again if their opponent is at least as far ahead. Only a condition can override these two rules.
- Under a `color_limit`, nobody that it covers gets a color that puts them three ahead in it. Nor do they get it a third time running, unless they're two or more behind in it.
- Each call in a batch is answered from its own section and conditions, and its replies have its own `index`.
- `done` has the number of calls, and is only queued for sending after exactly one final reply to each.

**Checked on every call.** The search itself isn't proved. The proofs about rounds hold because each of its results comes with evidence, and a proved check has to accept that. If a check ever failed or a cost overflowed, that connection would close with no answer. The proofs also allow `out_of_time` for any search.

**Only tested:**
- That the search finishes and passes its checks. It's compared with a model that tries every round of thousands of sections of up to eight players, with and without conditions. It's also run on whole tournaments of up to 41 players, and on a few sections of up to 1,999.
- That a forced round changes the fewest boards, the order of the boards, and that tied players are ranked in the call's order.
- The names in a shortage, that they ignore the conditions, and the words of each `message`.
- That the same call always blames the same conditions.
- Reading and writing JSON, passing a line's calls on unchanged and in order, and that a reply goes to the connection that asked.
- That a batch's replies are all sent, in the order that they were queued, and that `done` does come.
- That a call's answer in a batch is the same as alone, byte for byte apart from its `index`, even among equally good rounds. This is compared on about 2,000 random calls.
- That each call keeps to its own deadline, alone or in a batch.
- Progress, shutdown, how memory is shared among searches and long lines, and the `busy` reply when too many wait for it.
- That a search which gave way gets the same answer, byte for byte, even among equally good rounds. What's proved above holds of it too.
- That easy sections don't wait for awkward ones or stalled senders. Random crowds of both are simulated. On the built server, it's timed with sections of up to 1,000 players and batches of up to 7 MiB, beside up to 99 awkward sections or 16 stalled senders, at memory limits from 128M up. It's also timed with one of 10 behind 96 small conflicts or a batch of 100, and with one of 129 in the same batch as the most awkward.
- That an idle server never says `busy`. This is tried with random batches at 32M, 64M and 128M.

**Not tested:** the `busy` reply to too many connections, to overloaded helper threads, or when memory runs out beside other calls. Nor is a batch on more than four cores.

## The code
- src/main.stet, talk.stet, reading.stet, protocol.stet and request.stet serve connections and read calls. serving.stet makes one call's reply lines, and batch.stet runs a batch's calls side by side.
- src/desk.stet and timer.stet run a search in slices until its deadline. lane.stet decides where each slice waits. memory.stet keeps account of the searches' and lines' memory, and plan.stet decides who gets it and who gives way.
- src/section.stet, colors.stet, measures.stet, seating.stet and round.stet have the rules, and turn a section into a graph.
- src/condition.stet says what each condition means, and limits.stet takes the edges that would break one out of the graph. inquiry.stet works out which are to blame.
- src/pairing.stet, shortage.stet, conflict.stet and explanation.stet turn results into the arbiter's terms.
- src/proofs/ has the lemmas that carry the search's findings to the boards of a round. `is_honest` in desk.stet states what's proved of a reply.
- src/matching/ knows nothing of chess. It has the search, and the checks of its evidence in obstacle.stet and bound.stet.
