// The one way that the tests print a result.

import columnmatch { Matching, MatchingWithMemory }

// Lists each match, as in "email=2 at 69", and then each close call with its candidates by column,
// as in "phone? 0 at 68, 3 at 69". A match says if it was pinned or remembered.
pub fn outcome(matching: Matching, remembered: [Text] = []) -> List<Text> {
  settled = matching.mapping.map((field, found) => {
    pinned = if found.is_pinned { " pinned" } else { "" }
    recalled = if remembered.has(field) { " remembered" } else { "" }
    "{field}={found.column} at {found.score}{pinned}{recalled}"
  })

  settled + matching.close_calls.map(call => {
    candidates = call.candidates.sorted_by(each => each.column)
    "{call.field}? {candidates.map(each => "{each.column} at {each.score}").join(", ")}"
  })
}

pub fn outcome_with_memory(result: MatchingWithMemory) -> List<Text> {
  outcome(result.matching, result.remembered)
}
