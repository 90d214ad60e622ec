// Drops out of 5,000 meetings that each have the largest team, in each way that there is.
import settings
import ./built { signed_in }
import ./crowded { is_told }

fn main() {
  url = settings.url("URL") else panic("URL isn't set")
  crowded.book_everything(url, List.filled_by(24, n => (n, 30)))
  for way in crowded.drop_outs {
    // The newcomer can stand in only if their limit allows the same turn.
    for (limit, kind) in [(30, "stand_in"), (29, "replanned")] {
      worked = crowded.after_change(
        url,
        way,
        () => crowded.add_interpreter(url, signed_in(url, "/login", "boss"), 24, limit),
        () => is_told(signed_in(url, "/login", "ann"), kind),
      )

      if not worked {
        panic("the bookings weren't repaired: {way.name}, with a limit of {limit}")
      }
    }
  }
}
