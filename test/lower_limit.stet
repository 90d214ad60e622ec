// Repairs 5,000 meetings in one request, each of which still needs the interpreter who withdraws.
import settings
import ./built { profile, put, signed_in }
import ./crowded { always, is_booked, is_told }

fn main() {
  url = settings.url("URL") else panic("URL isn't set")

  // Only members 0 and 4 know German, so each repair tries the others in vain.
  numbers = List.filled_by(24, n => n).filter(n => n <= 4 or n % 4 != 0)
  crowded.book_everything(url, numbers.map(n => (n, 30)))
  crowded.check_change(url, "replanned, for a lower limit", () => {
    member = signed_in(url, "/login", "member0")
    put(member, "/interpreter?withdraw=true", profile(0, 20, [always]))
    is_booked(member) and is_told(signed_in(url, "/login", "ann"), "replanned")
  })
}
