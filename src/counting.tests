import ../share/consensus { Rating }

fn vote(panelist: Str, round: Int, rating: Rating, wording: Str = "Walk.") -> Vote {
  Vote { panelist, round, wording, opinion: Opinion { rating, reason: "Because." } }
}

expect count([], 1, "Walk.") == Outcome { opinions: [], dropouts: Dropouts {} }

test "a dropout is restored once, by their last rating, however long ago it was" {
  votes = [vote("bo", 2, 2), vote("bo", 1, 9), vote("cy", 1, 5), vote("di", 3, 8)]
  expect count(votes, 3, "Walk.").dropouts
    == Dropouts { last_ratings: Tally { disagree: 1, unsure: 1 } }
}

test "someone who skipped a round and came back isn't a dropout" {
  outcome = count([vote("bo", 1, 2), vote("bo", 3, 8)], 3, "Walk.")
  expect outcome.dropouts == Dropouts {} and outcome.tally() == Tally { agree: 1 }
}

test "a rating of another wording is neither counted nor restored" {
  votes = [vote("bo", 1, 2, "Run."), vote("cy", 2, 9, "Run."), vote("di", 2, 8)]
  outcome = count(votes, 2, "Walk.")
  expect outcome.tally() == Tally { agree: 1 }
  expect outcome.dropouts == Dropouts { of_other_wordings: 1 }
}

test "going back to an earlier wording brings back its dissenters" {
  votes = [vote("bo", 1, 2), vote("cy", 1, 2), vote("cy", 2, 9, "Run."), vote("di", 3, 8)]
  expect count(votes, 3, "Walk.").dropouts
    == Dropouts { last_ratings: Tally { disagree: 1 }, of_other_wordings: 1 }
}

test "the outcome is the same whoever gave which rating" (first: Rating, second: Rating) {
  expect count([vote("bo", 1, first), vote("cy", 1, second)], 1, "Walk.")
    == count([vote("bo", 1, second), vote("cy", 1, first)], 1, "Walk.")
}

fn abstention(panelist: Str, round: Int, wording: Str = "Walk.") -> Vote {
  Vote { panelist, round, wording, opinion: none }
}

test "an abstention is counted apart from the ratings, and only in its own round" {
  votes = [abstention("bo", 1), abstention("cy", 1), abstention("bo", 2), vote("cy", 2, 8)]
  outcome = count(votes, 2, "Walk.")
  expect outcome.tally() == Tally { agree: 1 } and outcome.abstained == 1
}

test "whoever rated it before and now abstains is a dropout" {
  expect count([vote("bo", 1, 2), abstention("bo", 2)], 2, "Walk.").dropouts
    == Dropouts { last_ratings: Tally { disagree: 1 } }
  expect count([vote("bo", 1, 2, "Run."), abstention("bo", 2)], 2, "Walk.").dropouts
    == Dropouts { of_other_wordings: 1 }
}

test "someone who only ever abstained has nothing to restore" {
  expect count([abstention("bo", 1, each("Walk.", "Run."))], 2, "Walk.").dropouts == Dropouts {}
}

test "someone who rates, abstains and then drops out is restored by that rating" {
  votes = [vote("bo", 1, 2), abstention("bo", 2, each("Walk.", "Run."))]
  expect count(votes, 3, "Walk.").dropouts == Dropouts { last_ratings: Tally { disagree: 1 } }
  expect count(votes, 3, "Run.").dropouts == Dropouts { of_other_wordings: 1 }
}
