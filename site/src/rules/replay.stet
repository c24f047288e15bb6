// Works a shift again from its start. Nothing in a shift is left to chance, so its scenario and
// what the dispatcher did are enough to bring it back, or to see how else it might have gone.
import json { Json }
import ./calendar { Time }
import ./scenarios { Dated, Scenario }
import ./schedule { Schedule }
import ./shift { Shift }

pub data Record {
  scenario: Scenario,
  seed: Int,
  now: Time,
  schedule: Schedule,
  added: List<Dated>,

  // Whether new plans were being adopted without asking, and whether the schedule was a plan that
  // was being followed. Those are for the desk to restore.
  is_automatic: Bool = false,
  is_following: Bool = false,

  // The plan with no reserve, if the reserve made the plan another. That's for the desk too.
  unreserved: Schedule? = none,

  // That same plan, after a move. It then depends on the plan that it replaced, so it can't be made
  // again.
  unreserved_after_move: Schedule? = none,
}

// The field keeps the name that it has in saves.
pub Record is Json { unreserved_after_move as "proposed" }

pub fn record(shift: Shift, is_automatic: Bool = false) -> Record {
  Record {
    scenario: shift.scenario,
    seed: shift.seed,
    now: shift.now(),
    schedule: shift.schedule,
    added: shift.added,
    is_automatic,
  }
}

pub fn Record.restore(self) -> Shift { @work(_ => @schedule) }

// Meets the same news, with the schedule that `steer` gives at the start of each hour, and again
// after each event that the dispatcher brought about.
pub fn Record.work(self, steer: fn(Shift) -> Schedule) -> Shift {
  var shift = Shift(@scenario, @seed)
  loop {
    shift.adopt(steer(shift))
    for dated in @added {
      if dated.at == shift.now() and shift.add(dated.event) { shift.adopt(steer(shift)) }
    }

    if shift.now() == @now { return shift }
    shift.advance()
  }
}
