// How a shift would have gone in other hands, with the same news, fixes, reserves and moves.
import ../rules/replay
import ../rules/shift { Shift }
import ./next_plan { Standing }

pub fn left_alone(shift: Shift) -> Shift { replay.record(shift).work(again => again.schedule) }

// Every plan is adopted, just as the console would offer it.
pub fn as_advised(shift: Shift) -> Shift {
  var standing: Standing? = none
  replay.record(shift).work(again => {
    next = match standing {
      some(last) => last.while_following(again, again.schedule) else return again.schedule
      none => next_plan.at_start(again)
    }

    standing = next
    next.advised(again)
  })
}
