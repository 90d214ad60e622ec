// Calls off 5,000 meetings in one request, in each way that there is.
import settings
import ./built { signed_in }
import ./crowded { Way, is_booked, is_told }

fn call_off(url: Url, way: Way) {
  crowded.check_change(url, "calling off, by {way.name}", () => {
    crowded.send(url, way)
    partner = signed_in(url, "/login", "member1")
    crowded.soon(() => not is_booked(partner))
      and (way is :organizer_leaves or is_told(signed_in(url, "/login", "ann"), "called_off"))
  })
}

fn main() {
  url = settings.url("URL") else panic("URL isn't set")
  largest_team: List<(Int, Int)> = List.filled_by(24, n => (n, 30))
  crowded.book_everything(url, largest_team)
  for way in Way.all.filter(way => not crowded.drop_outs.has(way)) { call_off(url, way) }

  // That team could relay around any one of them. In this one, only member 0 knows German.
  crowded.book_everything(url, [(0, 60)] + largest_team.filter(((n, _)) => n % 4 != 0))
  for way in crowded.drop_outs { call_off(url, way) }
}
