# Reviews

## 2027-01-09, at f05bbdf
One bug was found, and no wrong pairing or explanation. All of this was seen on the built server, on four cores.

### Bug: an easy section runs out of time behind awkward ones of up to 1,024 players
**Input.** Start the server with `STET_MEMORY=2G`, the README's own example, and send the one line that this prints. It's a batch of 99 awkward sections and then an easy one.

    import json
    def call(size, score, **more):
        players = [{"id": f"p{i}", "score": score(i)} for i in range(size)]
        return {"call": "pair", "section": "A", "players": players, **more}
    apart = {"kind": "apart", "players": [f"p{i}" for i in range(511)]}
    awkward = call(1024, lambda i: i // 5 / 2, conditions=[apart], deadline_ms=600000)
    easy = call(600, lambda i: 0)
    print(json.dumps({"call": "batch", "calls": [awkward] * 99 + [easy]}))

**The right answer.** Index 99 is `paired` at once. It takes 10 ms alone, and each awkward one about 1.5 s. SPEC.md says "Easy sections return at once". NOTES.md has rule 7, "An awkward section doesn't hold up an easy one, even in the same batch", and "When memory is short, easy sections come first". README.md says that a long search moves to a heavier lane, and that each lane leaves room for the lighter ones.

**What it did.** Index 99 reported `placed` 0 for 30 seconds, and then `out_of_time` in `any_pairing`, with no round. It's `paired` in 0.1 s if the awkward sections have 1,025 players, and in 0.5 s with no limit set on a 24 GB machine.

Fewer will do. Beside 48 awkward ones at 2G, in a batch or on a connection each, it took 18 s or ran out of time. Beside 24 at 256M it took 13 s. Smaller sections do it too: at 128M, one of 129 players took 7 s in place of 2 ms, beside 48 such awkward ones of 512.

### Known gaps, for the owner to decide
README.md or NOTES.md allows each of these, but they could hurt an arbiter.
- **A heavy batch can finish none of its calls.** 100 of the awkward sections above, with the default deadline and no memory limit, were all `out_of_time` in `best_pairing`. Each is `paired` alone in 1.5 s, and the ticket asks for the answer that a call would get alone. This is the open question in NOTES.md.
- **An idle server can call a batch `busy` every time.** At 128M, send 100 calls that each have 128 players and 200 `color_limit` conditions listing them all (14 MB). Memory runs out, and the only reply is "try again later", which never helps. Each call alone is `paired`, and so is a batch of 70.
- **A batch can shut out another arbiter's ordinary section.** At 128M, beside a batch of 48 awkward sections of 1,999 players, one of 1,000 players after nine rounds (359 KB) got nothing for a minute, and then `busy`. It takes 60 ms alone.
- **So can one stalled sender.** At 128M, while another connection had sent 300 KB of a line and stopped, the same section got nothing for a minute, and then `out_of_time`.

### What else was tried, and was right
- 20,000 random calls of up to 10 players, with conditions, ties and odd ids, against a separate model that tries every round. It checked rounds, reasons, measures, blame, shortages and the fewest changed boards. Each call got the same answer alone and in a batch.
- Odd numbers, repeated and unknown fields, nulls, bad Unicode, deep nesting, CRLF, and lines a byte either side of 256 KiB, 2 MiB and 16 MiB.
- 21 sections of 1,203 to 2,000 players, with extreme scores, one-sided colors, 100 past rounds or 200 conditions. None panicked. The slowest took 44 s with three running at once.
- Full batches at limits from 64M up, staggered deadlines, a reader that paused for 50 s, a hang-up and a shutdown during a batch, a call after a 70 s batch, and 3,000 calls sent without waiting for replies.
