import server/scenarios
import ./clients { give_roles, sign_up, with_server }

test "each list gives pages of 1 to 200" with scenarios {
  with_server(() => {
    ann = sign_up("ann")
    give_roles("ann", organizer: true, interpreter: true)
    for list in ["/meetings", "/notices", "/interpreter/bookings"] {
      for (limit, status) in [(0, 400), (1, 200), (200, 200), (201, 400)] {
        expect ann.get("{list}?limit={limit}").status() == status
      }
    }
  })
}
