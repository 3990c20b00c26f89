// A reason that airlines give for a postponement. Supervisors keep the list.

pub type ReasonName = Text
  where not it.is_blank() and it.char_count() <= 40, "Enter a name of up to 40 characters."

pub type Hint = Text where it.char_count() <= 200, "Keep this to 200 characters."

// One of the look's six colors.
pub type Hue = Int where 1 <= it <= 6

// `hint` tells agents which announcements belong under this name.
pub data Wording { name: ReasonName, hint: Hint }

// A retired reason isn't offered for new steps, but the old ones keep it. Steps also keep a reason
// that's merged, and count under the one that it's `merged_into`, so a merge can be undone.
pub data Reason { wording: Wording, hue: Hue, is_retired: Bool = false, merged_into: Text? = none }
