// Stops one problem's merge. It lists all that was found, so that authors can mend it in one go.
pub data Refusal { reasons: List<Text> }

pub fn Refusal.of(take reason: Text) -> Refusal { Refusal { reasons: [reason] } }

// Says which file or folder the reasons are about.
pub fn Refusal.about(self, place: Str) -> Refusal {
  Refusal { reasons: @reasons.map(reason => "{place}: {reason}") }
}
