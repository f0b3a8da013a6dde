// What a count has to be. These share no code with the count, so that a slip can't change both.
part of counting

// They're this round's ratings of this wording, and no others. Their order comes from what they
// say, so it can't show who gave them.
pub spec fn has_the_opinions(opinions: [Opinion], votes: [Vote], round: Int, wording: Str) -> Bool {
  is_permutation(opinions, opinions_in(votes, round, wording)) and every i in 1..opinions.size {
    (opinions[i - 1].rating, opinions[i - 1].reason[..])
      <= (opinions[i].rating, opinions[i].reason[..])
  }
}

// Each dropout is counted once, by their last rating if it was of this wording.
pub spec fn has_the_dropouts(dropouts: Dropouts, votes: [Vote], round: Int, wording: Str) -> Bool {
  restored = restored_ratings(votes, round, wording)
  dropouts.last_ratings.disagree == restored.count(rating => rating <= 3)
    and dropouts.last_ratings.unsure == restored.count(rating => 4 <= rating <= 6)
    and dropouts.last_ratings.agree == restored.count(rating => rating >= 7)
    and dropouts.of_other_wordings
      == dropouts_last_votes(votes, round).count(vote => vote.wording != wording)
}

// It names the groups that gave too few ratings. If there are none it has every group's count, in
// the lead's order, and otherwise it has no group's.
pub spec fn has_the_groups(
  outcome: Outcome,
  votes: [Vote],
  round: Int,
  wording: Str,
  criteria: Criteria,
) -> Bool {
  short = short_groups(votes, round, wording, criteria)
  outcome.too_few == short
    and outcome.groups.size == (if short.is_empty() { criteria.groups.size } else { 0 })
    and every i, counted in outcome.groups {
      counted.name == criteria.groups[i].name
        and is_count_of(counted, votes_from(votes, criteria.groups[i]), round, wording)
    }
}

pub spec fn short_groups(votes: [Vote], round: Int, wording: Str, criteria: Criteria) -> [Text] {
  criteria.groups
    .filter(group => ratings_in(votes_from(votes, group), round, wording).size < criteria.quorum)
    .map(group => Text(group.name))
}

// `votes` are the group's own.
pub spec fn is_count_of(counted: GroupOutcome, votes: [Vote], round: Int, wording: Str) -> Bool {
  is_permutation(counted.ratings, ratings_in(votes, round, wording))
    and (every i in 1..counted.ratings.size { counted.ratings[i - 1] <= counted.ratings[i] })
    and has_the_dropouts(counted.dropouts, votes, round, wording)
}

pub spec fn votes_from(votes: [Vote], group: Group) -> [Vote] {
  votes.filter(vote => vote.group == group.id)
}

pub spec fn opinions_in(votes: [Vote], round: Int, wording: Str) -> [Opinion] {
  votes
    .filter(vote => vote.round == round and vote.wording == wording)
    .filter_map(vote => vote.opinion)
}

pub spec fn ratings_in(votes: [Vote], round: Int, wording: Str) -> [Rating] {
  opinions_in(votes, round, wording).map(opinion => opinion.rating)
}

pub spec fn abstentions_in(votes: [Vote], round: Int, wording: Str) -> Int {
  votes.count(vote => vote.round == round and vote.wording == wording and vote.opinion is none)
}

// The dropouts' last ratings of this wording.
pub spec fn restored_ratings(votes: [Vote], round: Int, wording: Str) -> [Rating] {
  dropouts_last_votes(votes, round)
    .filter(vote => vote.wording == wording)
    .filter_map(vote => vote.opinion?.rating)
}

// The last rating of each person who rated before `round`, and gave no rating in it or since.
pub spec fn dropouts_last_votes(votes: [Vote], round: Int) -> [Vote] {
  votes.filter(vote => is_dropouts_last(votes, vote, round))
}

pub spec fn is_dropouts_last(votes: [Vote], vote: Vote, round: Int) -> Bool {
  vote.round < round and vote.opinion is not none and every other in votes {
    other.panelist != vote.panelist or other.opinion is none or other.round <= vote.round
  }
}
