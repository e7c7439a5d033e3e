// What a beat may do to the animals. These are the terms that claims use, and none of it is built.
import ./animal { Animal }
import ./body { Body, is_fair_step, is_no_better }
import ./savanna { Event }

pub spec fn is_same_animal(a: Animal, b: Animal) -> Bool { a.tag == b.tag and a.player == b.player }

pub spec fn leaps_in(events: [Event]) -> [Event] { events.filter(event => event is :leapt(_, _)) }

// ## While time passes

// The body got from `before` to `after` by just this many fair steps.
pub spec fn is_fair_run(before: Body, after: Body, steps: Int) -> Bool {
  if steps <= 0 { return is_no_better(before, after) }
  any earlier: Body {
    is_fair_run(before, earlier, steps - 1) and is_fair_step(earlier, after)
  }
}

// Nobody has appeared, learned of a leap, moved or gained strength.
pub spec fn all_stayed(before: [Animal], after: [Animal]) -> Bool {
  every now in after {
    any was in before {
      learned_nothing(was, now) and is_no_better(was.body, now.body)
    }
  }
}

// Nobody has appeared or learned of a leap, and each has taken just this many fair steps.
pub spec fn all_ran(before: [Animal], after: [Animal], steps: Int) -> Bool {
  every now in after {
    any was in before {
      learned_nothing(was, now) and is_fair_run(was.body, now.body, steps)
    }
  }
}

pub spec fn all_stepped(before: [Animal], after: [Animal]) -> Bool {
  every now in after {
    any was in before {
      learned_nothing(was, now) and is_fair_step(was.body, now.body)
    }
  }
}

pub spec fn learned_nothing(was: Animal, now: Animal) -> Bool {
  is_same_animal(was, now)
    and every leap in now.memory.leaps { was.memory.holds(leap.tag, leap.height) }
}
