import ../share/consensus { Rating }

fn vote(panelist: Str, round: Int, rating: Rating, wording: Str = "Walk.") -> Vote {
  Vote { panelist, round, wording, opinion: Opinion { rating, reason: "Because." } }
}

expect count([], 1, "Walk.") == Outcome { opinions: [], dropouts: Dropouts {} }

test "a dropout is restored once, by their last rating, however long ago it was" {
  votes = [vote("bo", 2, 2), vote("bo", 1, 9), vote("cy", 1, 5), vote("di", 3, 8)]
  expect count(votes, 3, "Walk.").dropouts
    == Dropouts { last_ratings: Tally { disagree: 1, unsure: 1 } }
}

test "someone who skipped a round and came back isn't a dropout" {
  outcome = count([vote("bo", 1, 2), vote("bo", 3, 8)], 3, "Walk.")
  expect outcome.dropouts == Dropouts {} and outcome.tally() == Tally { agree: 1 }
}

test "a rating of another wording is neither counted nor restored" {
  votes = [vote("bo", 1, 2, "Run."), vote("cy", 2, 9, "Run."), vote("di", 2, 8)]
  outcome = count(votes, 2, "Walk.")
  expect outcome.tally() == Tally { agree: 1 }
  expect outcome.dropouts == Dropouts { of_other_wordings: 1 }
}

test "going back to an earlier wording brings back its dissenters" {
  votes = [vote("bo", 1, 2), vote("cy", 1, 2), vote("cy", 2, 9, "Run."), vote("di", 3, 8)]
  expect count(votes, 3, "Walk.").dropouts
    == Dropouts { last_ratings: Tally { disagree: 1 }, of_other_wordings: 1 }
}

test "the outcome is the same whoever gave which rating" (first: Rating, second: Rating) {
  expect count([vote("bo", 1, first), vote("cy", 1, second)], 1, "Walk.")
    == count([vote("bo", 1, second), vote("cy", 1, first)], 1, "Walk.")
}
