# Reviews

## 2027-01-09, second review, at ebf3f24
One more bug was found, and no wrong pairing or explanation. The code hasn't changed since the review below, so its bug is still open. All of this was seen on the built server, on four cores.

### Bug: one awkward section of 1,999 players holds up easy ones
The bug below needs dozens of awkward sections of up to 1,024 players. This one needs a single larger one, which README.md lists as tested.

**Input.** Start `STET_MEMORY=128M tmp/main --listen 127.0.0.1:9000`, and run this. It sends one awkward section, and then an easy what-if on another connection.

    import json, socket, time
    def call(size, score, **more):
        players = [{"id": f"p{i}", "score": score(i)} for i in range(size)]
        return {"call": "pair", "section": "A", "players": players, **more}
    def send(line):
        conn = socket.create_connection(("127.0.0.1", 9000))
        conn.sendall(json.dumps(line).encode() + b"\n")
        return conn.makefile()
    apart = {"kind": "apart", "players": [f"p{i}" for i in range(998)]}
    awkward = send(call(1999, lambda i: i // 5 / 2, conditions=[apart]))
    time.sleep(0.5)
    for reply in send(call(800, lambda i: 0, call="what_if", pair=["p0", "p5"], deadline_ms=5000)):
        print(reply[:110].strip())
        if '"progress"' not in reply: break

**The right answer.** The what-if is `explained` at once. It takes 22 ms alone, and NOTES.md counts it as easy. SPEC.md says "Easy sections return at once". NOTES.md has rule 7, and "When memory is short, easy sections come first". README.md says that each lane leaves room for the lighter ones.

**What it did.** It reported `placed` 0 for five seconds, and then `out_of_time` in `any_pairing`. The two calls in one batch also give `out_of_time`. With the default deadline, it's answered after 11 s, when the awkward one ends.

- A what-if on an ordinary section of 800 after five rounds waits as long, and so does a `pair` of 1,024.
- So does a `pair` of 600 that's sent just after the what-if, though it isn't held up by the awkward section alone.
- At 256M, a what-if of 1,024 took 24 s in place of 36 ms, beside one what-if on the awkward section.
- A what-if of 700 at 128M isn't held up, nor the script's at 192M. At 512M, none that I tried was.

### Known gaps, for the owner to decide
- **Unread replies can get another arbiter turned away.** At 128M, three connections each sent a batch of 100 what-ifs (600 players with ids of 100 bytes, 7 MB) and didn't read. Memory ran out for a fourth's plain `pair` of 2,000, which got `busy`. It's `paired` if they read their replies, or 70 s later. Twelve such connections do it to a `pair` of 1,990 at 256M.
- **A script that reads late can lose a whole batch.** With no memory limit, one such batch was left unread for 90 s. The connection was reset, and not one reply could be read. A batch of 40 sections of 200 survived the same pause. This is the server library's one-minute limit on a stalled write, but NOTES.md says only that "a batch's searches go on while its replies are unread".
- **A quick section of over 1,024 players isn't "easy", so it can wait minutes.** At 256M, a first round of 1,500 players waited 328 s behind another arbiter's batch of 60 awkward sections, which had deadlines of 330 s.
- **The batch that's `busy` on an idle server (below) can be an ordinary one at 64M:** 100 sections of 300 players after nine rounds, with clubs kept apart (10.5 MiB). It's all `paired` at 128M.

### What else was tried, and was right
- 16,000 random calls of 11 to 150 players, many with few opponents left, against a separate model that uses NetworkX's matching. It checked the best and forced rounds, the fewest changed boards, the order of boards, shortages and blame, and that a what-if's `best` is the round that `pair` gives.
- 2,200 calls of 300 to 2,000 players, with up to 30 rounds played, skewed scores and colors, and up to 200 conditions, some at 128M and 256M. None panicked or ran out of memory, and the slowest took 18 s.
- 90,000 calls in batches with deadlines of 0 to 600 ms, on up to 24 connections, on one core and on four, at limits from 64M up. Each index was answered once, none was `busy`, and none came more than 0.4 s late.
- Eleven kinds of ordinary day as one batch of up to 16 MiB, at 128M, 256M and 512M.
- A batch that ran for five and a half minutes with a line and a half queued behind it, a line that took four minutes to arrive, and a connection used every 50 s for five minutes.
- Closing only the sending side, hanging up on eight searches, a restart on the same port after a kill, and a port that's in use. Too many connections, for the files or for the memory, get `busy`, and the server recovers.

## 2027-01-09, at f05bbdf
One bug was found, and no wrong pairing or explanation. All of this was seen on the built server, on four cores.

### Bug: an easy section runs out of time behind awkward ones of up to 1,024 players
**Input.** Start the server with `STET_MEMORY=2G`, the README's own example, and send the one line that this prints. It's a batch of 99 awkward sections and then an easy one.

    import json
    def call(size, score, **more):
        players = [{"id": f"p{i}", "score": score(i)} for i in range(size)]
        return {"call": "pair", "section": "A", "players": players, **more}
    apart = {"kind": "apart", "players": [f"p{i}" for i in range(511)]}
    awkward = call(1024, lambda i: i // 5 / 2, conditions=[apart], deadline_ms=600000)
    easy = call(600, lambda i: 0)
    print(json.dumps({"call": "batch", "calls": [awkward] * 99 + [easy]}))

**The right answer.** Index 99 is `paired` at once. It takes 10 ms alone, and each awkward one about 1.5 s. SPEC.md says "Easy sections return at once". NOTES.md has rule 7, "An awkward section doesn't hold up an easy one, even in the same batch", and "When memory is short, easy sections come first". README.md says that a long search moves to a heavier lane, and that each lane leaves room for the lighter ones.

**What it did.** Index 99 reported `placed` 0 for 30 seconds, and then `out_of_time` in `any_pairing`, with no round. It's `paired` in 0.1 s if the awkward sections have 1,025 players, and in 0.5 s with no limit set on a 24 GB machine.

Fewer will do. Beside 48 awkward ones at 2G, in a batch or on a connection each, it took 18 s or ran out of time. Beside 24 at 256M it took 13 s. Smaller sections do it too: at 128M, one of 129 players took 7 s in place of 2 ms, beside 48 such awkward ones of 512.

### Known gaps, for the owner to decide
README.md or NOTES.md allows each of these, but they could hurt an arbiter.
- **A heavy batch can finish none of its calls.** 100 of the awkward sections above, with the default deadline and no memory limit, were all `out_of_time` in `best_pairing`. Each is `paired` alone in 1.5 s, and the ticket asks for the answer that a call would get alone. This is the open question in NOTES.md.
- **An idle server can call a batch `busy` every time.** At 128M, send 100 calls that each have 128 players and 200 `color_limit` conditions listing them all (14 MB). Memory runs out, and the only reply is "try again later", which never helps. Each call alone is `paired`, and so is a batch of 70.
- **A batch can shut out another arbiter's ordinary section.** At 128M, beside a batch of 48 awkward sections of 1,999 players, one of 1,000 players after nine rounds (359 KB) got nothing for a minute, and then `busy`. It takes 60 ms alone.
- **So can one stalled sender.** At 128M, while another connection had sent 300 KB of a line and stopped, the same section got nothing for a minute, and then `out_of_time`.

### What else was tried, and was right
- 20,000 random calls of up to 10 players, with conditions, ties and odd ids, against a separate model that tries every round. It checked rounds, reasons, measures, blame, shortages and the fewest changed boards. Each call got the same answer alone and in a batch.
- Odd numbers, repeated and unknown fields, nulls, bad Unicode, deep nesting, CRLF, and lines a byte either side of 256 KiB, 2 MiB and 16 MiB.
- 21 sections of 1,203 to 2,000 players, with extreme scores, one-sided colors, 100 past rounds or 200 conditions. None panicked. The slowest took 44 s with three running at once.
- Full batches at limits from 64M up, staggered deadlines, a reader that paused for 50 s, a hang-up and a shutdown during a batch, a call after a 70 s batch, and 3,000 calls sent without waiting for replies.
