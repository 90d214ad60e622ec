// Repairs 5,000 meetings in one request, each of which still needs the interpreter who withdraws.
import exec
import io
import settings
import ./built { put, signed_in }
import ./crowded { always, is_booked, is_told, profile }

fn main() {
  url = settings.url("URL") else panic("URL isn't set")

  // Only members 0 and 4 know German, so each repair tries the others in vain.
  numbers = List.filled_by(24, n => n).filter(n => n <= 4 or n % 4 != 0)
  crowded.book_everything(url, numbers.map(n => (n, 30)))
  io.rename("booked", "data")
  server = built.start()
  member = signed_in(url, "/login", "member0")
  put(member, "/interpreter?withdraw=true", profile(0, 20, [always]))
  worked = is_booked(member) and is_told(signed_in(url, "/login", "ann"), "replanned")
  _ = exec.stop(server, :kill, 0s)
  if not worked { panic("the bookings weren't repaired") }
}
