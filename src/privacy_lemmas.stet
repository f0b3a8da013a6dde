// The steps of the proofs in privacy.stet.
part of privacy

proof fn same_progress(db: State, other: State, id: Str, round: Int, asked: [Text], panel: [Text]) {
  require every key: AnswerKey {
    (db.answers.row(key) is none) == (other.answers.row(key) is none)
  }

  claim identical(
    panel.map(panelist => db.answer_count(id, asked, round, panelist)),
    panel.map(panelist => other.answer_count(id, asked, round, panelist)),
  )

  prove every panelist in panel {
    db.answer_count(id, asked, round, panelist) == other.answer_count(id, asked, round, panelist)
  }
}

proof fn same_opinions(
  first: [Opinion],
  second: [Opinion],
  votes: [Vote],
  others: [Vote],
  round: Int,
  wording: Str,
  bo: Text,
  cy: Text,
) {
  require is_permutation(others, votes.map(vote => exchanged(vote, bo, cy)))
  require counting.has_the_opinions(first, votes, round, wording)
  require counting.has_the_opinions(second, others, round, wording)
  claim first == second

  same_opinions_in(votes, others, round, wording, bo, cy)
  prove is_permutation(first, second)
  permutation_sorted(first, second, (a, b) => (a.rating, a.reason[..]) < (b.rating, b.reason[..]))
}

proof fn same_opinions_in(
  votes: [Vote],
  others: [Vote],
  round: Int,
  wording: Str,
  bo: Text,
  cy: Text,
) {
  require is_permutation(others, votes.map(vote => exchanged(vote, bo, cy)))
  claim is_permutation(opinions_in(others, round, wording), opinions_in(votes, round, wording))

  renamed = votes.map(vote => exchanged(vote, bo, cy))
  renaming_keeps_opinions(votes, round, wording, bo, cy)
  permutation_filter(others, renamed, vote => vote.round == round and vote.wording == wording)
  permutation_filter_map(
    others.filter(vote => vote.round == round and vote.wording == wording),
    renamed.filter(vote => vote.round == round and vote.wording == wording),
    vote => vote.opinion,
  )
}

proof fn renaming_keeps_opinions(votes: [Vote], round: Int, wording: Str, bo: Text, cy: Text) {
  claim identical(
    opinions_in(votes.map(vote => exchanged(vote, bo, cy)), round, wording),
    opinions_in(votes, round, wording),
  )
}

proof fn same_dropouts(
  first: Dropouts,
  second: Dropouts,
  votes: [Vote],
  others: [Vote],
  round: Int,
  wording: Str,
  bo: Text,
  cy: Text,
) {
  require is_permutation(others, votes.map(vote => exchanged(vote, bo, cy)))
  require counting.has_the_dropouts(first, votes, round, wording)
  require counting.has_the_dropouts(second, others, round, wording)
  claim first == second

  renamed = votes.map(vote => exchanged(vote, bo, cy))
  prove every vote in votes { others.has(exchanged(vote, bo, cy)) }
  prove every other in others { votes.has(exchanged(other, bo, cy)) }
  prove every vote in votes {
    is_dropouts_last(others, exchanged(vote, bo, cy), round) == is_dropouts_last(votes, vote, round)
  }

  renaming_keeps_last(votes, votes, others, round, bo, cy)
  permutation_filter(others, renamed, vote => is_dropouts_last(others, vote, round))
  last = counting.dropouts_last_votes(votes, round)
  others_last = counting.dropouts_last_votes(others, round)
  prove is_permutation(others_last, last.map(vote => exchanged(vote, bo, cy)))
  same_ratings(last, others_last, wording, bo, cy)
}

proof fn renaming_keeps_last(
  some_votes: [Vote],
  votes: [Vote],
  others: [Vote],
  round: Int,
  bo: Text,
  cy: Text,
) {
  require every vote in some_votes {
    is_dropouts_last(others, exchanged(vote, bo, cy), round) == is_dropouts_last(votes, vote, round)
  }

  claim identical(
    some_votes
      .map(vote => exchanged(vote, bo, cy))
      .filter(vote => is_dropouts_last(others, vote, round)),
    some_votes
      .filter(vote => is_dropouts_last(votes, vote, round))
      .map(vote => exchanged(vote, bo, cy)),
  )
}

proof fn same_ratings(votes: [Vote], others: [Vote], wording: Str, bo: Text, cy: Text) {
  require is_permutation(others, votes.map(vote => exchanged(vote, bo, cy)))
  claim is_permutation(
    others.filter(vote => vote.wording == wording).filter_map(vote => vote.opinion?.rating),
    votes.filter(vote => vote.wording == wording).filter_map(vote => vote.opinion?.rating),
  )
  claim others.count(vote => vote.wording != wording)
    == votes.count(vote => vote.wording != wording)

  renamed = votes.map(vote => exchanged(vote, bo, cy))
  permutation_filter(others, renamed, vote => vote.wording == wording)
  permutation_filter_map(
    others.filter(vote => vote.wording == wording),
    renamed.filter(vote => vote.wording == wording),
    vote => vote.opinion?.rating,
  )
  renaming_keeps_ratings(votes, wording, bo, cy)
}

proof fn renaming_keeps_ratings(votes: [Vote], wording: Str, bo: Text, cy: Text) {
  claim identical(
    votes
      .map(vote => exchanged(vote, bo, cy))
      .filter(vote => vote.wording == wording)
      .filter_map(vote => vote.opinion?.rating),
    votes.filter(vote => vote.wording == wording).filter_map(vote => vote.opinion?.rating),
  )
}

proof fn same_groups(
  first: Outcome,
  second: Outcome,
  criteria: Criteria,
  votes: [Vote],
  others: [Vote],
  round: Int,
  wording: Str,
  bo: Text,
  cy: Text,
) {
  require is_permutation(others, votes.map(vote => exchanged(vote, bo, cy)))
  require counting.has_the_groups(first, votes, round, wording, criteria)
  require counting.has_the_groups(second, others, round, wording, criteria)
  claim first.too_few == second.too_few and first.groups == second.groups

  prove every group in criteria.groups {
    is_permutation(
      ratings_in(votes_from(votes, group), round, wording),
      ratings_in(votes_from(others, group), round, wording),
    )
  } by {
    same_group_votes(group, votes, others, round, wording, bo, cy)
  }

  same_too_few(first, second, criteria, votes, others, round, wording)
  prove every i, counted in first.groups { counted == second.groups[i] } by {
    same_group_votes(criteria.groups[i], votes, others, round, wording, bo, cy)
    permutation_sorted(counted.ratings, second.groups[i].ratings, (a, b) => a < b)
    same_dropouts(
      counted.dropouts,
      second.groups[i].dropouts,
      votes_from(votes, criteria.groups[i]),
      votes_from(others, criteria.groups[i]),
      round,
      wording,
      bo,
      cy,
    )
  }
}

proof fn same_group_votes(
  group: Group,
  votes: [Vote],
  others: [Vote],
  round: Int,
  wording: Str,
  bo: Text,
  cy: Text,
) {
  require is_permutation(others, votes.map(vote => exchanged(vote, bo, cy)))

  spec (ours, theirs) = (votes_from(votes, group), votes_from(others, group))
  claim is_permutation(theirs, ours.map(vote => exchanged(vote, bo, cy)))
  claim is_permutation(ratings_in(ours, round, wording), ratings_in(theirs, round, wording))

  permutation_filter(
    others,
    votes.map(vote => exchanged(vote, bo, cy)),
    vote => vote.group == group.id,
  )
  same_opinions_in(ours, theirs, round, wording, bo, cy)
}

proof fn same_too_few(
  first: Outcome,
  second: Outcome,
  criteria: Criteria,
  votes: [Vote],
  others: [Vote],
  round: Int,
  wording: Str,
) {
  require counting.has_the_groups(first, votes, round, wording, criteria)
  require counting.has_the_groups(second, others, round, wording, criteria)
  require every group in criteria.groups {
    (ratings_in(votes_from(votes, group), round, wording).size < criteria.quorum)
      == (ratings_in(votes_from(others, group), round, wording).size < criteria.quorum)
  }

  claim first.too_few == second.too_few and first.groups.size == second.groups.size

  prove identical(
    criteria.groups.filter(
      group => ratings_in(votes_from(votes, group), round, wording).size < criteria.quorum
    ),
    criteria.groups.filter(
      group => ratings_in(votes_from(others, group), round, wording).size < criteria.quorum
    ),
  )
}

proof fn same_finding(
  first: Outcome,
  second: Outcome,
  criteria: Criteria,
  round: Int,
  wording: Str,
) {
  require first.opinions == second.opinions and first.too_few == second.too_few
  require first.abstained == second.abstained
  require first.groups.is_empty() and second.groups.is_empty() and not criteria.groups.is_empty()
  claim if results.judge(criteria, round, wording, first) returns finding {
    if results.judge(criteria, round, wording, second) returns other_finding {
      identical(finding, other_finding)
    }
  }

  prove identical(first.opinions, second.opinions) and identical(first.too_few, second.too_few)
}
