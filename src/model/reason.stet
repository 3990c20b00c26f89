// A reason that airlines give for a postponement. Supervisors keep the list.

pub type ReasonName = Text
  where not it.is_blank() and it.char_count() <= 40, "Enter a name of up to 40 characters."

pub type Hint = Text where it.char_count() <= 200, "Keep this to 200 characters."

// One of the look's six colors.
pub type Hue = Int where 1 <= it <= 6

// `hint` tells agents which announcements belong under this name.
pub data Wording { name: ReasonName, hint: Hint }

// A retired reason isn't offered for new steps, but the old ones keep it. Steps also keep a reason
// that's merged, and count under the one that it's `merged_into`, so a merge can be undone.
pub data Reason { wording: Wording, hue: Hue, is_retired: Bool = false, merged_into: Text? = none }

// ## Chains of merges

// The reasons by their ids, as a claim sees their table.
pub type Reasons = SpecMap<Text, Reason>

pub spec data Merges { count: Int }

// Where following that many merges leads from `id`.
pub spec fn after_merges(reasons: Reasons, id: Str, count: Int) -> Str {
  if count <= 0 { return id }
  earlier = after_merges(reasons, id, count - 1)
  reasons.get(earlier)?.merged_into else earlier
}

spec fn stands_alone(reasons: Reasons, id: Str) -> Bool { reasons.get(id)?.merged_into is none }

// Whether a chain of merges, which may be empty, leads from `id` to this reason, and ends there.
pub spec fn leads_to(reasons: Reasons, id: Str, survivor: Str) -> Bool {
  stands_alone(reasons, survivor) and any merges: Merges {
    merges.count >= 0 and after_merges(reasons, id, merges.count) == survivor
  }
}

pub spec fn count_as_one(reasons: Reasons, first: Str, second: Str) -> Bool {
  any survivor: Text {
    leads_to(reasons, first, survivor) and leads_to(reasons, second, survivor)
  }
}

pub proof fn only_survivor(reasons: Reasons, id: Str, merges: Merges) {
  spec last = after_merges(reasons, id, merges.count)

  require merges.count >= 0 and stands_alone(reasons, last)

  claim every survivor: Text { leads_to(reasons, id, survivor) == (survivor == last) }

  prove every other: Merges {
    if other.count >= 0 and stands_alone(reasons, after_merges(reasons, id, other.count)) {
      after_merges(reasons, id, other.count) == last
    }
  } by {
    chain_ends(reasons, id, min(merges.count, other.count), max(merges.count, other.count))
  }
}

proof fn chain_ends(reasons: Reasons, id: Str, fewer: Int, more: Int) {
  require 0 <= fewer <= more and stands_alone(reasons, after_merges(reasons, id, fewer))
  claim after_merges(reasons, id, more) == after_merges(reasons, id, fewer)

  if fewer < more { chain_ends(reasons, id, fewer, more - 1) }
}
