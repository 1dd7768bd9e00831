// Tries the built server on what a simulation can't show: searches that take real time, the
// largest sections, and a lack of memory. The program's path is in PROGRAM, and a free port is in
// PORT.
import exec
import json
import net
import random
import settings
import streams
import tasks

part server, calls, process, ample_memory, short_memory

fn main() {
  port = settings.port("PORT") else panic("PORT isn't set")
  try_the_process(port)
  try_with_ample_memory(port)
  try_with_short_memory(port)
}
