// A game keeps the frame at which each spark burns out. For a while sparks pour in, and then they
// stop. Each frame sweeps a little of the map for dead ones, so no frame has much to do.
import gradualmap { Bookmark, GradualMap }

const sparks_per_frame = 100
const last_frame_with_sparks = 100
const spark_lifetime = 120
const keys_swept_per_frame = 200

fn sweep(edit sparks: GradualMap, edit bookmark: Bookmark, frame: Int) {
  if bookmark.is_done() { bookmark = sparks.start_scan() }

  // The map can't be changed during an installment, only between them.
  var dead = List<List<u8>>()
  sparks.scan(edit bookmark, keys_swept_per_frame, (name, last_frame) => {
    if last_frame < frame { dead.push(copy name) }
  })

  for name in dead { sparks.remove(name) }
}

fn main() {
  var sparks = GradualMap.new()
  var bookmark = sparks.start_scan(), frame = 0
  loop {
    frame += 1
    if frame <= last_frame_with_sparks {
      for n in 0..sparks_per_frame { sparks.put("spark {frame}.{n}", frame + spark_lifetime) }
    }

    sweep(edit sparks, edit bookmark, frame)
    if frame % 30 == 0 or sparks.size() == 0 {
      note = if sparks.is_resizing() { ", resizing" } else { "" }
      Console.print("frame {frame}: {sparks.size()} sparks, room for {sparks.capacity()}{note}")
    }

    if sparks.size() == 0 { break }
  }

  Console.print("The busiest call took {sparks.most_work} steps.")
}
