# Tournament Pairing Desk

This is a server for chess arbiters. You send it a section's players, with their scores and past games, and it pairs the next round. It matches players with similar scores, balances their colors and never allows a rematch. It can also keep conditions that you set, and explain why two players weren't paired.

## Pair a round
Run these lines in bash, from this folder. They build the server, start it in the background, and define `ask`, which sends it one call and prints the reply.

    stet build
    tmp/main --listen 127.0.0.1:9000 &
    server=$!
    sleep 1

    ask() {
      exec 3<>/dev/tcp/127.0.0.1/9000
      echo "${1//$'\n'/}" >&3   # A call has to be on one line.
      head -n "${2:-1}" <&3     # The second argument says how many replies to print.
      exec 3>&-
    }

In the first round, ann had White against bob, cy had White against dee, and both games were drawn. This call pairs the second round.

    players='[
      {"id":"ann","score":0.5,"games":[{"opponent":"bob","color":"white"}]},
      {"id":"bob","score":0.5,"games":[{"opponent":"ann","color":"black"}]},
      {"id":"cy","score":0.5,"games":[{"opponent":"dee","color":"white"}]},
      {"id":"dee","score":0.5,"games":[{"opponent":"cy","color":"black"}]}]'
    ask '{"call":"pair","section":"A","players":'"$players"'}'
    # {"status":"paired","section":"A","boards":[{"white":"dee","black":"ann"},{"white":"bob","black":"cy"}]}

The line after `#` is the reply. It gives dee White against ann, and bob White against cy, so everyone has a new opponent and the other color. To learn why ann wasn't paired with cy, send a `what_if`. Its reply goes on to show both rounds, and what would change for each player.

    ask '{"call":"what_if","section":"A","pair":["ann","cy"],"players":'"$players"'}'
    # {"status":"explained","section":"A","reason":"worse_colors",…

The later examples go on from here. When you've finished, stop the server with `kill $server`.

Each call and each reply is one line of JSON, sent over TCP. A call brings the whole section, because the server keeps nothing. It has no sign-in or encryption, so have it listen where only arbiters can reach it.

A connection's lines are answered in order, and hanging up ends a search. **To pair many sections at once, send them as a [batch](#batches),** or open a connection for each.

## Calls
| Field | |
|-|-|
| `call` | `pair` or `what_if` |
| `section` | A name of up to 200 bytes, which the replies repeat |
| `players` | Up to 2,000 players |
| `pair` | Only for `what_if`: the ids of the two players |
| `conditions` | Up to 200 [conditions](#conditions) that the round has to keep. Empty by default |
| `deadline_ms` | How long to search: 30000 by default, and at most an hour |

| A player's field | |
|-|-|
| `id` | Up to 100 bytes |
| `score` | 0 to 200, in half points |
| `games` | Past games, oldest first, such as `[{"opponent":"bob","color":"white"}]`. The color is this player's. Empty by default |
| `sat_out` | `true` if they have sat out before |
| `active` | `false` if they don't play this round. Keep past opponents in the list this way |

## Conditions
| Condition | |
|-|-|
| `{"kind":"apart","players":["ann","bob","cy"]}` | No two of these meet. It names at least two |
| `{"kind":"color_limit"}` | Every color need of 9 (see [The best round](#the-best-round)) is met, though such a player may sit out. An optional `players` list, of at least one, confines it to them |
| `{"kind":"board","white":"ann","black":"bob"}` | These two play each other, with these colors |
| `{"kind":"sit_out","player":"cy"}` | This player sits out |

If ann and dee are kept apart, ann plays cy. If ann is kept from cy too, no round is left, and the reply names the two conditions that are to blame.

    no_dee='{"kind":"apart","players":["ann","dee"]}'
    no_cy='{"kind":"apart","players":["ann","cy"]}'
    limit='{"kind":"color_limit"}'
    ask '{"call":"pair","section":"A","players":'"$players"',"conditions":['"$no_dee,$limit"']}'
    # {"status":"paired","section":"A","boards":[{"white":"cy","black":"ann"},{"white":"bob","black":"dee"}]}
    ask '{"call":"pair","section":"A","players":'"$players"',"conditions":['"$no_dee,$limit,$no_cy"']}'
    # {"status":"conflict","section":"A","message":"No legal round keeps these conditions together: ann and dee are kept apart; ann and cy are kept apart.","conditions":[0,2]}

Conditions may overlap or repeat, and a `players` list may have inactive players, so the same one can be sent all season. An id that isn't in the section, or is named twice in one condition, is `bad_section`. An unknown kind or field, too short a list or too many conditions is `bad_call`.

A condition never overrides a rule. So a fixed rematch, a board or sit-out for an inactive player, a second sit-out, and a sit-out among an even number are each a conflict of one condition.

A conflict's `conditions` are positions in the call's list, from 0, ascending. No legal round keeps all of those, but take any one away and some legal round keeps the rest of them. The list may have other conflicts too, so call again after mending one.

## Batches
`{"call":"batch","calls":[…]}` has 1 to 100 `pair` or `what_if` calls, each written as it is alone, with its own conditions and deadline. Two may name the same section. This batch pairs the section above and a new one, in which a player has to sit out.

    a='{"call":"pair","section":"A","players":'"$players"'}'
    b='{"call":"pair","section":"B","players":[{"id":"eve","score":1},{"id":"fay","score":1},{"id":"gus","score":0}]}'
    ask '{"call":"batch","calls":['"$a,$b"']}' 3
    # {"status":"paired","index":0,"section":"A","boards":[{"white":"dee","black":"ann"},{"white":"bob","black":"cy"}]}
    # {"status":"paired","index":1,"section":"B","boards":[{"white":"eve","black":"fay"}],"sit_out":"gus"}
    # {"status":"done","calls":2}

Each call gets its usual replies, progress included, with its position in the list, from 0, as their `index`. **They can come in any order,** since the calls run side by side. `done` comes after every call's final reply, and the connection is then ready for the next line.

Every deadline counts from when the line was read, and the calls share the cores as they would on separate connections. So a call's answer is the one that it would get alone unless its time runs out. Give large sections more time than they need alone: on four cores, 100 sections of 2,000 players take about a minute, and most finish late in it.

A `bad_section` or `too_large` is only that call's reply. If any call would be `bad_call` alone, or the list is empty, too long or has a batch in it, the line gets one `bad_call` and nothing in it is answered. The 16 MiB limit is for the whole line. An error that closes the connection, such as `busy` for any one call, has no `index`. No `done` follows it, and the calls that haven't been answered never are. Hanging up ends the whole batch.

**Read the replies as they come.** If they go unread for a minute, the connection may be reset, and they're all lost.

## Replies
| `status` | |
|-|-|
| `progress` | Sent up to four times a second, until one of the others. In this `stage`, `placed` of the `players` have a place after `elapsed_ms` |
| `paired` | The best round: its `boards`, and `sit_out` if the number of active players is odd |
| `impossible` | No legal round exists, even with no conditions. Each of the `groups` has an odd size, so it needs an opponent from outside, and there are too few `outsiders` that they may still play. A `null` stands for the sit-out, and `message` says it in words |
| `conflict` | Legal rounds exist, but none keeps every condition. `conditions` says which are to blame, and `message` describes them |
| `out_of_time` | The deadline came during `stage`. `best_so_far`, if it's there, is a legal round that keeps the conditions but may not be the best. For `what_if` it has the pair |
| `explained` | The answer to `what_if`, with a `reason` and a `message` |
| `done` | Each of a batch's `calls` has had its final reply |
| `error` | A `code` and a `message`. After `bad_section` and `too_large` (for the server's memory limit) the connection stays open. It closes after `bad_call`, `too_long` (over 16 MiB, or more than the server can hold even when it's idle), `busy` and `shutting_down` |

The stages are `any_pairing` and `best_pairing`, and then for `what_if`, `any_forced_pairing` and `best_forced_pairing`. If only the conditions stand in the way of a round, the last stage is `conflict`, which works out the ones to blame. There `placed` rises and falls as each set of them is tried.

| `reason` | Also in the reply |
|-|-|
| `rematch`, `inactive` | Nothing |
| `strands_others` | The `best` round, and the `shortage` that the pair would cause even with no conditions, in the form of `impossible` |
| `against_conditions` | The `best` round, and the `conditions` that conflict among the legal rounds that have the pair |
| `higher_sit_out`, `wider_score_gaps`, `worse_colors`, `equally_good`, `already_paired` | The `best` and `forced` rounds, each with its `pairing` and `measures`, and the `changes`: each `player` whose opponent differs, `before` and `after`. An empty place is the sit-out |

## The best round
Among the legal rounds that keep every condition, it has the least of each of these measures in turn. They count fixed boards and a chosen sit-out too.
1. `sit_out_score`: the score of the player who sits out.
2. `squared_gaps`: the sum of each board's score gap, squared.
3. `color_clashes`: the sum of the needs for a color that go unmet. A need is 9 for a player who is two or more games behind in that color, or else had the other one twice running. Otherwise it's 3 for being one game behind, and 1 for simply alternating.

Of equally good forced rounds, `what_if` shows one that changes the fewest boards, and then keeps the sit-out if it can.

The search is Edmonds' blossom algorithm, which is exact. An ordinary section takes a few milliseconds with 200 players, and from a quarter of a second to two seconds with 2,000. The most awkward that we could construct takes 17 seconds. A `what_if` takes twice as long.

Working out a conflict takes about 25 quick searches if one of 200 conditions is to blame, and over 200 if they all are. That's up to a tenth of a second with 128 players, and from 1 to 30 seconds with 2,000.

## Busy days
A section of up to 128 players is paired as soon as it's read. Larger ones, and the search for any section's conflict, take turns on helper threads, in three lanes: up to 512 players, up to 1,024, and the rest. A search that goes on for long moves to a heavier lane, and each only queues behind its own lane. On four cores, beside 48 sections of 1,999 players, one of 129 takes about 5 ms and one of 1,000 about 150 ms.

## When memory is short
### What limit to choose
Set the limit when you start the server, as in `STET_MEMORY=256M tmp/main --listen 127.0.0.1:9000`. If you don't, it's the container's limit or the machine's whole memory.

- **Give it at least 128M.** With less, easy calls aren't promised to go first. That's also enough to pair the largest section.
- **Give it 256M to ask a `what_if` about the largest section.** A call that needs over half of the limit is answered `too_large` at once. A `pair` of 2,000 players needs about 65 MB, and a `what_if` twice that.
- **To pair several sections of 2,000 at the same time, allow 256M for each.** Large and awkward searches share a quarter of the limit, and the rest of them wait their turn.

Here a section is *large* if it has over 1,024 players, and *awkward* once its search has gone on for about 0.7 s. Any other is *easy*.

### What happens when it's full
A search waits until there's memory for it. Only a section of up to 128 players, with no conditions, never has to. With 128M or more, easy calls go first.

- **An awkward search pauses** when a call that has had less time needs its memory, or when a line does. So does a large one. It keeps its deadline and its best round so far, and still reports progress. Later it goes on from where it was, to the same answer.
- **A sender who stalls holds up nobody.** A sender has stalled if under 8 KiB of their line arrives in half a second. They may go on later, and are only turned away as `busy` if another call needs the room.
- **An idle server never says `busy`.** If it can't hold a line, it says `too_long` and closes the connection. Then send less at once, or raise the limit.

### The limits that remain
These numbers are for 128M, except where they say otherwise. Those that measure memory grow with the limit.

An easy call can still be delayed.
- **It may wait for other easy calls.** Only one line of over 512 KiB is read at a time, so a sender who is slow, but hasn't stalled, delays other lines of that size.
- **It shares the cores with new sections until they're found to be awkward,** and at 128M the server only uses two cores. Beside 99 new awkward sections of 1,024 players, a section with equal scores takes about a second. One that takes 0.1 s alone can take over five.
- **It takes half a second to notice that a sender has stalled,** and a long line may have to wait that long.
- **A line of over 256 KiB waits while large sections hold over an eighth of the limit.** The wait ends when they've been answered, or when one of them has been searched for about a second.
- **Such a line also waits while sections of any size hold 5/16 of the limit.** Sixty sections of 1,024 players with nine rounds played hold that much, until they're answered or found to be awkward.

Large and awkward sections wait in a queue.
- **A large section may wait behind awkward ones,** however quick it would be.
- **The queue is full when its sections hold a quarter of the limit.** That's about 160 sections of 2,000 players, or 28 with nine rounds played. A large or awkward call from another connection is then answered `busy`.

A long line may not fit.
- **Reading a line takes several times its size:** about three times for games, and seven for lists of short ids. So an idle server can hold 16 MiB of games, or about 12 MiB of such lists. At 32M, any line of over 8 MiB may be `too_long`.
- **A line has to fit beside the sections that are waiting.** A line with 16 MiB of games fits beside a full queue, but one with 11 MiB of short ids only fits beside a few sections.
- **A line that has waited a minute for memory is answered `busy`.** One that could hardly fit even alone gets `busy` at once, if other calls are under way.

Hundreds of long lines at once, or replies that are left unread, can still run the server out of memory. The calls that it then stops are answered `busy`.

## What's proved, and what's tested
**These things are proved** for sections of every allowed size, whether a call comes alone or in a batch. The proofs start once a call's JSON has been read, and stop before its reply is written as JSON.
- A call gets `bad_section` only if there's a mistake in its players, its conditions or its `pair`.
- In every round, only the active players take part. Each has exactly one opponent or the single sit-out. Nobody meets a past opponent, nobody sits out again, and every condition is kept.
- A section, or a forced pair, is said to have no legal round only if it has none even with no conditions. So running out of time never gives that answer.
- Conditions are only blamed if there's a legal round without them. No legal round keeps all that are blamed, and with any one taken away, some legal round keeps the rest. For `against_conditions`, that's among the rounds that have the pair.
- No legal round that keeps the conditions, with any choice of colors, beats a `paired` or `best` round on the three measures. None that has the pair beats a `forced` round.
- A `forced` round, and a what-if's `best_so_far`, has a board with the two ids in the call.
- A `reason` is true, and comes with the fields in the table above. The `measures` are right, and `changes` lists just the players whose opponent or color differs, with the right `before` and `after`.
- White goes to the player who needs it more, with ties settled as NOTES.md says. Someone who is two games ahead in a color only gets it again if their opponent is at least as far ahead. Only a condition can override these two rules.
- Under a `color_limit`, nobody that it covers gets a color that puts them three ahead in it. Nor do they get it a third time running, unless they're two or more behind in it.
- Each call in a batch is answered from its own section and conditions, and its replies have its own `index`.
- `done` has the number of calls, and is only queued for sending after exactly one final reply to each.

**The search itself isn't proved, but it's checked on every call.** The proofs about rounds hold because each of its results comes with evidence, and a proved check has to accept that. If a check ever failed or a cost overflowed, that connection would close with no answer. The proofs also allow `out_of_time` for any search.

**These things are only tested.**
- The search finishes and passes its checks. It's compared with a model that tries every round of thousands of sections of up to eight players, with and without conditions. It's also run on whole tournaments of up to 41 players, and on a few sections of up to 1,999.
- A forced round changes the fewest boards. The boards are listed in order, and tied players are ranked in the call's order.
- A shortage names the right players and ignores the conditions, and each `message` has the right words.
- The same call always blames the same conditions.
- JSON is read and written correctly, a line's calls are passed on unchanged and in order, and a reply goes to the connection that asked.
- A batch's replies are all sent, in the order that they were queued, and `done` does come.
- A call's answer in a batch is the same as alone, byte for byte apart from its `index`, even among equally good rounds. This is compared on about 2,000 random calls.
- Each call keeps to its own deadline, alone or in a batch.
- Progress is reported, a shutdown is orderly, memory is shared as described above, and a call gets `busy` when too many wait for it.
- A search that paused gets the same answer, byte for byte, even among equally good rounds. What's proved above holds of such a search too.
- Easy sections don't wait for awkward ones or stalled senders. Random crowds of both are simulated. On the built server, this is timed with sections of up to 1,000 players and batches of up to 7 MiB, beside up to 99 awkward sections or 16 stalled senders, at memory limits from 128M up. It's also timed with a section of 10 behind 96 small conflicts or a batch of 100, and with one of 129 in the same batch as the most awkward.
- An idle server never says `busy`. This is tried with random batches at 32M, 64M and 128M.
- The program exits with code 2 if it has no `--listen`, and with 1 if the port is taken.

**A few things aren't tested.** No test covers the `busy` reply to too many connections, to overloaded helper threads, or when memory runs out beside other calls. Nor does any run a batch on more than four cores.

To check all this, run `stet prove --thorough` and then `stet test --thorough --scripts`.

## The code
- src/main.stet, talk.stet, reading.stet, protocol.stet and request.stet serve connections and read calls. serving.stet makes one call's reply lines, and batch.stet runs a batch's calls side by side.
- src/desk.stet decides which searches a call needs, and what to reply. slices.stet runs each a slice at a time, and attempt.stet lets one be put aside. job.stet gives it a deadline from timer.stet, a lane from lane.stet and its memory.
- src/memory.stet keeps account of the searches' and lines' memory, by the sizes in estimates.stet. plan.stet decides who gets it and who gives way, by the order in entry.stet and the sizes in thresholds.stet.
- src/section.stet, colors.stet, measures.stet, seating.stet and round.stet have the rules, and turn a section into a graph.
- src/condition.stet says what each condition means, and limits.stet takes the edges that would break one out of the graph. inquiry.stet works out which are to blame.
- src/pairing.stet, shortage.stet, conflict.stet and explanation.stet turn results into the arbiter's terms.
- src/proofs/ has the lemmas that carry the search's findings to the boards of a round. `is_honest` in desk.stet states what's proved of a reply.
- src/matching/ knows nothing of chess. It has the search, and the checks of its evidence in obstacle.stet and bound.stet.
- test/run.stet tries the built server. Its trials write their calls with test/calls.stet, and send them with test/server.stet.
