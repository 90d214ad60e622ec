// Chooses who takes over an interpreter's part, and proves that the plan then works as before.
import ./languages { Language, Participant }
import ./plans { can_work, Channel, Interpreter, Plan }
import ./state { Meeting }
import ./valid

spec fn can_stand_in(plan: Plan, leaver: Str, who: Interpreter) -> Bool {
  not plan.books(who.id) and can_work(plan, Interpreter { ..who, id: leaver })
}

// The plan with someone from the pool in the leaver's place, or none if nobody there can take it.
pub fn bring_in(plan: Plan, leaver: Str, pool: [Interpreter]) -> Plan? {
  proved require every who in pool { who.id != leaver }

  // While anyone can stand in, no colleague's part changes.
  claim (result is not none) == any who in pool { can_stand_in(plan, leaver, who) }
  claim if result is some(made) {
    every id: Text {
      if plan.books(id) and id != leaver { has_part_of(made, id, plan, id) }
    }
  }

  claim if result is some(made) {
    not made.books(leaver) and every meeting: Meeting {
      if valid.serves(plan, meeting) { valid.serves(made, meeting) }
    }
  }

  claim if result is some(made) {
    every id: Text {
      if made.books(id) and not plan.books(id) {
        any who in pool { who.id == id and can_work(made, who) }
      }
    }
  }

  claim if result is some(made) {
    every who: Interpreter {
      if plan.books(who.id) and who.id != leaver and can_work(plan, who) { can_work(made, who) }
    }
  }

  chosen = try choose(plan, leaver, pool)
  made = plan.handed_over(leaver, chosen.id)
  proof it_still_serves(plan, made, leaver, chosen.id)
  proof the_same_part_suits(made, chosen, plan, leaver)

  made
}

// Of equal limits, the earliest in the pool wins.
fn choose(plan: Plan, leaver: Str, pool: [Interpreter]) -> Interpreter? {
  claim if result is some(chosen) { pool.has(chosen) and can_stand_in(plan, leaver, chosen) }
  claim every who in pool {
    if can_stand_in(plan, leaver, who) {
      result is some(chosen) and chosen.max_turn_minutes >= who.max_turn_minutes
    }
  }

  claim if result is some(chosen) {
    any i, who in pool {
      who == chosen and every earlier in pool[..i] {
        if can_stand_in(plan, leaver, earlier) { earlier.max_turn_minutes < who.max_turn_minutes }
      }
    }
  }

  team = plan.team()
  able = pool.filter(who => not team.has(who.id) and plan.suits(Interpreter { ..who, id: leaver }))
  able.max_by(who => who.max_turn_minutes)
}

proof fn it_still_serves(before: Plan, after: Plan, from: Str, to: Str) {
  require plans.is_handed_over(before, after, from, to) and not before.books(to)

  claim every meeting: Meeting {
    if valid.serves(before, meeting) { valid.serves(after, meeting) }
  }

  prove every i in 0..before.crews.size { reaches_as_many(before.crews[i], after.crews[i]) }
}

spec fn reaches_as_many(before: [Channel], after: [Channel]) -> Bool {
  every listener: Participant {
    every floor: Language {
      if plans.can_follow(listener, floor, before) { plans.can_follow(listener, floor, after) }
    }
  }
}

// In `after`, the interpreter `id` does just what `source` did in `before`.
spec fn has_part_of(after: Plan, id: Str, before: Plan, source: Str) -> Bool {
  after.minutes == before.minutes
    and after.turn_minutes == before.turn_minutes
    and after.crews.size == before.crews.size
    and every i, crew in before.crews {
      after.crews[i].size == crew.size and every j, channel in after.crews[i] {
        (channel.interpreter == id) == (crew[j].interpreter == source)
          and channel.floor == crew[j].floor
          and channel.direction == crew[j].direction
      }
    }
}

proof fn the_same_part_suits(after: Plan, who: Interpreter, before: Plan, source: Str) {
  require has_part_of(after, who.id, before, source)
  require can_work(before, Interpreter { ..who, id: source })

  claim can_work(after, who)

  prove every minute: Int { after.works(who.id, minute) == before.works(source, minute) }
}
