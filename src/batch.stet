// Answers a batch's calls side by side, as if each had a connection of its own.
//
// Only one task can write to a connection. So the calls put their lines in an outbox, and that task
// sends them in the order that they come.
import queue
import tasks
import ./job { Interruption }
import ./protocol
import ./request { Checked }
import ./serving

type Post = reply(Text) | done(Text) | interrupted(Interruption)

// The call is taken out as it starts, so that its section is freed as soon as it's answered.
data Slot { call: Checked?, is_answered: Bool = false }

pub fn serve<E>(take calls: List<Checked>, arrived: MonotonicTime, send: fn(Text) fails E) {
  // The calls keep their positions.
  claim before answer_all(given) {
    given.size == (old calls).size and every at in 0..given.size {
      given[at].call is some(call) and identical(call, (old calls)[at])
    }
  }

  var slots = List<Slot>()
  for call in take calls { slots.push(Slot { call }) }

  queue.Queue<Post>.new(2 * slots.size).with_handle(
    outbox => tasks.cancel_when_with(
      edit slots,
      () => relay(outbox, send),
      lent => {
        answer_all(edit lent, arrived, outbox)
        _ = tasks.sleep(forever)  // To end now would cancel the sending.
      },
    )
  )
}

fn answer_all(
  edit slots: [Slot],
  arrived: MonotonicTime,
  outbox: concurrent fn(take queue.Request<Post>) -> queue.Response<Post>,
) {
  // Each call is answered once, under its own position, and done waits for them all.
  claim before answer_one(call, index) {
    index < (old slots).size and (old slots)[index].call is some(own) and identical(call, own)
  }

  claim answer_one.calls.size <= (old slots).size
  claim before protocol.done_line(count) {
    count == (old slots).size and every at in 0..count { answer_one(index: at) returned _ }
  }

  tasks.each(edit slots, (index, slot) => {
    Slot { call, .. } = replace(edit slot, Slot { call: none })
    answer_one(call else panic("a call is only started once"), index, arrived, outbox) catch why {
      _ = queue.put(outbox, :interrupted(why))  // The relay fails, which cancels the other calls.
      return
    }

    slot.is_answered = true
  })

  if slots.all(slot => slot.is_answered) {
    _ = queue.put(outbox, :done(protocol.done_line(slots.size)))
  }
}

fn answer_one(
  take call: Checked,
  index: Size,
  arrived: MonotonicTime,
  outbox: fn(take queue.Request<Post>) -> queue.Response<Post>,
) {
  // It posts one final reply, which is the one for this call and this index.
  claim before serving.final_line(asked, at) { identical(asked, old call) and at == index }
  claim before queue.put<Post>(_, post) {
    post is :reply(line) and serving.final_line returned line and not queue.put called
  }

  claim if succeeds { queue.put returned true }

  // Small sections are paired on this core, so the calls start one at a time, and other tasks get
  // a turn in between.
  for _ in 0..index {
    if tasks.sleep(0s) is not :woke { fail Interruption.canceled }
  }

  // A search doesn't wait for a slow reader, since that would use up its time.
  last = serving.final_line(call, index, arrived, progress => {
    _ = queue.try_put(outbox, :reply(progress))
  })

  _ = take call  // The reader may be slow, and the section's share of memory has been given back.
  if not queue.put(outbox, :reply(last)) { fail Interruption.canceled }
}

fn relay<E>(outbox: fn(take queue.Request<Post>) -> queue.Response<Post>, send: fn(Text) fails E) {
  // Sending after a cancel would reset the connection, and the goodbye would be lost.
  while queue.pop(outbox) is :ok(post) and not tasks.is_canceled() {
    match post {
      :reply(line) => send(line)
      :done(line) => return send(line)
      :interrupted(why) => fail why
    }
  }

  fail Interruption.canceled
}
