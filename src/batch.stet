// Answers a batch's calls side by side, as if each had a connection of its own.
//
// Only one task can write to a connection. So the calls put their lines in an outbox, and that task
// sends them in the order that they come.
import queue
import tasks
import ./protocol
import ./request { Checked }
import ./serving
import ./timer { Interruption }

type Post = reply(Text) | done(Text) | interrupted(Interruption)

pub fn serve<E>(take calls: List<Checked>, arrived: MonotonicTime, send: fn(Text) fails E) {
  // Each call is taken out as it starts, so that its section is freed as soon as it's answered.
  var unstarted = List<Checked?>()
  for call in take calls { unstarted.push(call) }

  queue.Queue<Post>.new(2 * unstarted.size).with_handle(
    outbox => tasks.cancel_when_with(
      edit unstarted,
      () => relay(outbox, send),
      slots => {
        _ = queue.put(outbox, answer_all(edit slots, arrived, outbox))
        _ = tasks.sleep(forever)  // To end now would cancel the sending.
      },
    )
  )
}

// Returns the post that ends the batch.
fn answer_all(
  edit unstarted: [Checked?],
  arrived: MonotonicTime,
  outbox: concurrent fn(take queue.Request<Post>) -> queue.Response<Post>,
) -> Post {
  tasks.each(edit unstarted, (index, slot) => {
    call = slot.take() else panic("a call is only started once")

    // Small sections are paired on this core, so the calls start one at a time, and other tasks get
    // a turn in between.
    for _ in 0..index { _ = tasks.sleep(0s) }

    // A search doesn't wait for a slow reader, since that would use up its time.
    last = serving.final_line(call, index, arrived, progress => {
      _ = queue.try_put(outbox, :reply(progress))
    })

    _ = take call
    if not queue.put(outbox, :reply(last)) { fail Interruption.canceled }
  }) catch why {
    return :interrupted(why)
  }

  :done(protocol.done_line(unstarted.size))
}

fn relay<E>(outbox: fn(take queue.Request<Post>) -> queue.Response<Post>, send: fn(Text) fails E) {
  // Sending after a cancel would reset the connection, and the goodbye would be lost.
  while queue.pop(outbox) is :ok(post) and not tasks.is_canceled() {
    match post {
      :reply(line) => send(line)
      :done(line) => return send(line)
      :interrupted(why) => fail why
    }
  }

  fail Interruption.canceled
}
