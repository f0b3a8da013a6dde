// The steps of the proofs in privacy.stet.
part of privacy

proof fn same_progress(db: State, other: State, id: Str, round: Int, asked: [Text], panel: [Text]) {
  require every key: AnswerKey {
    (db.answers.row(key) is none) == (other.answers.row(key) is none)
  }

  claim identical(
    panel.map(panelist => db.answer_count(id, asked, round, panelist)),
    panel.map(panelist => other.answer_count(id, asked, round, panelist)),
  )

  prove every panelist in panel {
    db.answer_count(id, asked, round, panelist) == other.answer_count(id, asked, round, panelist)
  }
}

proof fn same_opinions(
  first: [Opinion],
  second: [Opinion],
  votes: [Vote],
  others: [Vote],
  round: Int,
  wording: Str,
  bo: Text,
  cy: Text,
) {
  require is_permutation(others, votes.map(vote => exchanged(vote, bo, cy)))
  require counting.has_the_opinions(first, votes, round, wording)
  require counting.has_the_opinions(second, others, round, wording)
  claim first == second

  renamed = votes.map(vote => exchanged(vote, bo, cy))
  renaming_keeps_opinions(votes, round, wording, bo, cy)
  permutation_filter(others, renamed, vote => vote.round == round and vote.wording == wording)
  permutation_map(
    others.filter(vote => vote.round == round and vote.wording == wording),
    renamed.filter(vote => vote.round == round and vote.wording == wording),
    vote => vote.opinion,
  )
  prove is_permutation(first, second)
  permutation_sorted(first, second, (a, b) => (a.rating, a.reason[..]) < (b.rating, b.reason[..]))
}

proof fn renaming_keeps_opinions(votes: [Vote], round: Int, wording: Str, bo: Text, cy: Text) {
  claim identical(
    votes
      .map(vote => exchanged(vote, bo, cy))
      .filter(vote => vote.round == round and vote.wording == wording)
      .map(vote => vote.opinion),
    votes.filter(vote => vote.round == round and vote.wording == wording).map(vote => vote.opinion),
  )
}

proof fn same_dropouts(
  first: Dropouts,
  second: Dropouts,
  votes: [Vote],
  others: [Vote],
  round: Int,
  wording: Str,
  bo: Text,
  cy: Text,
) {
  require is_permutation(others, votes.map(vote => exchanged(vote, bo, cy)))
  require counting.has_the_dropouts(first, votes, round, wording)
  require counting.has_the_dropouts(second, others, round, wording)
  claim first == second

  renamed = votes.map(vote => exchanged(vote, bo, cy))
  prove every vote in votes { others.has(exchanged(vote, bo, cy)) }
  prove every other in others { votes.has(exchanged(other, bo, cy)) }
  prove every vote in votes {
    is_dropouts_last(others, exchanged(vote, bo, cy), round) == is_dropouts_last(votes, vote, round)
  }

  renaming_keeps_last(votes, votes, others, round, bo, cy)
  permutation_filter(others, renamed, vote => is_dropouts_last(others, vote, round))
  last = counting.dropouts_last_votes(votes, round)
  others_last = counting.dropouts_last_votes(others, round)
  prove is_permutation(others_last, last.map(vote => exchanged(vote, bo, cy)))
  same_ratings(last, others_last, wording, bo, cy)
}

proof fn renaming_keeps_last(
  some_votes: [Vote],
  votes: [Vote],
  others: [Vote],
  round: Int,
  bo: Text,
  cy: Text,
) {
  require every vote in some_votes {
    is_dropouts_last(others, exchanged(vote, bo, cy), round) == is_dropouts_last(votes, vote, round)
  }

  claim identical(
    some_votes
      .map(vote => exchanged(vote, bo, cy))
      .filter(vote => is_dropouts_last(others, vote, round)),
    some_votes
      .filter(vote => is_dropouts_last(votes, vote, round))
      .map(vote => exchanged(vote, bo, cy)),
  )
}

proof fn same_ratings(votes: [Vote], others: [Vote], wording: Str, bo: Text, cy: Text) {
  require is_permutation(others, votes.map(vote => exchanged(vote, bo, cy)))
  claim is_permutation(
    others.filter(vote => vote.wording == wording).map(vote => vote.opinion.rating),
    votes.filter(vote => vote.wording == wording).map(vote => vote.opinion.rating),
  )
  claim others.count(vote => vote.wording != wording)
    == votes.count(vote => vote.wording != wording)
}
