// Drops out of 5,000 meetings that each have the largest team, in each way that there is.
import settings
import ./built { add_interpreter, signed_in }
import ./crowded { always, is_told }

fn main() {
  url = settings.url("URL") else panic("URL isn't set")
  crowded.book_everything(url, List.filled_by(24, n => (n, 30)))
  for way in crowded.drop_outs {
    // The newcomer can stand in only if their limit allows the same turn.
    for (limit, kind) in [(30, "stand_in"), (29, "replanned")] {
      crowded.check_change(url, "{kind}, by {way.name}", () => {
        add_interpreter(url, signed_in(url, "/login", "boss"), 24, limit, [always])
        crowded.send(url, way)
        is_told(signed_in(url, "/login", "ann"), kind)
      })
    }
  }
}
