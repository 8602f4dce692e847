// Why one problem, or the whole run, is stopped.
import io

// A reason why no problem can be merged, or no result translated.
pub data CannotStart { message: Text }

// Stops one problem's merge. It lists all that was found, so that authors can mend it in one go.
pub data Refusal { reasons: List<Text> }

pub fn Refusal.of(take reason: Text) -> Refusal { Refusal { reasons: [reason] } }

// Says which file or folder the reasons are about.
pub fn Refusal.about(self, place: Str) -> Refusal {
  Refusal { reasons: @reasons.map(reason => "{place}: {reason}") }
}

// Words a failure that stopped a problem. A parameter can't be one of two types, so a caught
// failure is passed as `() => fail e`.
pub fn reasons_of(failure: fn() fails Refusal | io.Error) -> List<Text> {
  failure() catch e {
    return match e {
      Refusal(refusal) => refusal.reasons
      io.Error(cause) => [cause.unquoted()]
    }
  }

  panic("it was given no failure")
}
