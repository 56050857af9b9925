// Decides what a shared layer should serve for one path, by a vote of the layers below it.

// Identifies a file's contents. Two files have the same version if they have the same bytes.
pub type Version = Size

// What the server gives for a path.
pub type Answer = not_found | found(Version)

// Returns whether `answer` has a vote, and no other answer has more.
pub spec fn is_favorite(votes: [Answer], answer: Answer) -> Bool {
  votes.has(answer) and every other in votes { votes.count_of(other) <= votes.count_of(answer) }
}

// Counts the votes for each answer. `:not_found` is always listed, and comes first.
fn tally(votes: [Answer]) -> Map<Answer, Int> {
  claim every answer: Answer { (result.get(answer) else 0) == votes.count_of(answer) }

  var counts = Map<Answer, Int>()
  counts[:not_found] = 0
  for at, vote in votes {
    invariant every answer: Answer { (counts.get(answer) else 0) == votes[..at].count_of(answer) }

    counts.increment(vote)
  }

  counts
}

// Returns the answers that tie for the most votes, each once. `:not_found` comes first, and the
// versions are in the order of their first votes.
pub fn favorites(votes: [Answer]) -> List<Answer> {
  claim every answer: Answer { result.count_of(answer) == Int(is_favorite(votes, answer)) }
  claim result.is_empty() == votes.is_empty()

  counts = tally(votes)
  var most = 0
  for _, count in counts { most = max(most, count) }
  prove every answer: Answer { votes.count_of(answer) <= most }
  prove most == 0 or any answer in votes { votes.count_of(answer) == most }
  prove every answer: Answer {
    is_favorite(votes, answer) == (most > 0 and counts.get(answer) == most)
  }

  var leaders = List<Answer>()
  for answer, count in counts {
    invariant every other: Answer {
      leaders.count_of(other) == Int(not _rest.has(other) and is_favorite(votes, other))
    }

    if count > 0 and count == most { leaders.push(answer) }
  }

  leaders
}

// Returns how many entries a layer saves by giving `answer`: one for each vote for it, less the
// one that the layer needs itself if it can't inherit that answer.
pub spec fn saving(votes: [Answer], inherited: Answer, answer: Answer) -> Int {
  votes.count_of(answer) - Int(answer != inherited)
}

// Returns the answer that saves the most entries.
//
// A tie goes to the inherited answer, so nothing is raised for no gain, and then to `:not_found`,
// since a marker is smaller than a copy.
pub fn elect(votes: [Answer], inherited: Answer) -> Answer {
  claim every other: Answer {
    saving(votes, inherited, other) <= saving(votes, inherited, result)
  }

  claim result == inherited or votes.count_of(result) >= votes.count_of(inherited) + 2

  leaders = favorites(votes)
  leader = leaders.first() else return inherited
  prove is_favorite(votes, leader)
  lead = votes.count(vote => vote == leader) - votes.count(vote => vote == inherited)
  if lead > 1 { leader } else { inherited }
}
