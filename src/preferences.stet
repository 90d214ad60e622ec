// Whom a plan should book where several could do the same work: someone with a longer limit, and
// the first of any who are equal. Each preference gives a team to plan again from, or none if the
// plan already meets it.
import ./languages { Direction }
import ./plans { Interpreter, Plan }

// Nobody who needs relieving is booked while a colleague with a longer limit, who offers all that
// the plan asks of them, is left out.
pub spec fn passes_over_nobody(made: Plan, pool: [Interpreter]) -> Bool {
  every member in pool {
    every colleague in pool {
      if made.books(member.id)
          and not made.books(colleague.id)
          and member.max_turn_minutes < min(made.minutes, colleague.max_turn_minutes) {
        any crew in made.crews {
          any channel in crew {
            channel.interpreter == member.id and not colleague.directions.has(channel.direction)
          }
        }
      }
    }
  }
}

// The plan's team, with a colleague in place of each member who should give way to one. The
// shortest limit sets the turns, so it gets the first choice.
pub fn with_longer_limits(made: Plan, pool: [Interpreter]) -> List<Interpreter>? {
  claim if result is none { passes_over_nobody(made, pool) }

  booked = made.team()
  var team = List<Interpreter>(), others = pool.filter(who => not booked.has(who.id))
  var is_changed = false
  members = pool.filter(who => booked.has(who.id)).sorted_by(who => who.max_turn_minutes)
  for done, member in members {
    invariant is_changed or every who in pool { booked.has(who.id) or others.has(who) }
    invariant is_changed or every seen in members[..done] {
      every who in others { not gives_way(made, seen, who) }
    }

    able = others.filter(colleague => gives_way(made, member, colleague))
    if able.max_by(colleague => colleague.max_turn_minutes) is some(longest) {
      team.push(longest)
      others.retain(colleague => colleague.id != longest.id)
      is_changed = true
    } else {
      team.push(member)
    }
  }

  if is_changed { first_like(team, pool) } else { none }
}

fn gives_way(made: Plan, member: Interpreter, colleague: Interpreter) -> Bool {
  member.max_turn_minutes < min(made.minutes, colleague.max_turn_minutes)
    and made.crews.all(crew => crew.all(channel => {
      channel.interpreter != member.id or colleague.directions.has(channel.direction)
    }))
}

// Of two with the same limit and directions, the later in the pool is never booked alone.
pub spec fn takes_equals_in_order(made: Plan, pool: [Interpreter]) -> Bool {
  every i, member in pool {
    every colleague in pool[..i] {
      if made.books(member.id) and not made.books(colleague.id) {
        member.max_turn_minutes != colleague.max_turn_minutes or any direction: Direction {
          member.directions.has(direction) != colleague.directions.has(direction)
        }
      }
    }
  }
}

// The plan's team, with an earlier equal in place of each member who has one that was left out.
pub fn with_earlier_equals(made: Plan, pool: [Interpreter]) -> List<Interpreter>? {
  claim if result is none { takes_equals_in_order(made, pool) }

  booked = made.team()
  is_in_order = every i, member in pool {
    not booked.has(member.id)
      or pool[..i].all(who => not are_equal(who, member) or booked.has(who.id))
  }

  if is_in_order { none } else { first_like(pool.filter(who => booked.has(who.id)), pool) }
}

// A team with the same limits and directions as this one, from as early in the pool as it can be,
// and in the pool's order.
fn first_like(take team: List<Interpreter>, pool: [Interpreter]) -> List<Interpreter> {
  var chosen = List<Interpreter>()
  for who in pool {
    at = team.find_where(member => are_equal(member, who)) else continue
    _ = team.swap_remove(at)
    chosen.push(who)
  }

  chosen
}

fn are_equal(a: Interpreter, b: Interpreter) -> Bool {
  a.max_turn_minutes == b.max_turn_minutes
    and a.directions.all(direction => b.directions.has(direction))
    and b.directions.all(direction => a.directions.has(direction))
}
