// Turns the signed answers to one statement into a round's unsigned outcome.
import ../share/consensus { Criteria, Dropouts, Group, Rating, Tally }
import ./state { GroupOutcome, Opinion, Outcome }

// An abstention has no opinion.
pub data Vote { panelist: Text, round: Int, wording: Text, opinion: Opinion?, group: Int? = none }

// Counts the whole panel, and then each group by itself. `votes` are from this round and every
// earlier one, in any order.
pub fn count_by_group(votes: [Vote], round: Int, wording: Str, criteria: Criteria) -> Outcome {
  claim has_the_opinions(result.opinions, votes, round, wording)
  claim result.abstained == abstentions_in(votes, round, wording)
  claim has_the_dropouts(result.dropouts, votes, round, wording)
  claim has_the_groups(result, votes, round, wording, criteria)

  Outcome { opinions, dropouts, abstained, .. } = take count(votes, round, wording)
  too_few = criteria.groups
    .filter(group => rating_count(votes, round, wording, group) < criteria.quorum)
    .map(group => Text(group.name))
  prove too_few == short_groups(votes, round, wording, criteria)
  if not too_few.is_empty() { return Outcome { opinions, dropouts, too_few, abstained } }
  groups = criteria.groups.map(group => count_group(votes, round, wording, group))
  Outcome { opinions, dropouts, groups, abstained }
}

fn rating_count(votes: [Vote], round: Int, wording: Str, group: Group) -> Int {
  claim result == ratings_in(votes_from(votes, group), round, wording).size

  votes.count(vote => {
    vote.group == group.id
      and vote.round == round
      and vote.wording == wording
      and vote.opinion is not none
  })
}

fn count_group(votes: [Vote], round: Int, wording: Str, group: Group) -> GroupOutcome {
  claim result.name == group.name
  claim is_count_of(result, votes_from(votes, group), round, wording)

  outcome = count(votes.filter(vote => vote.group == group.id), round, wording)
  GroupOutcome {
    name: group.name,
    ratings: outcome.opinions.map(opinion => opinion.rating),
    dropouts: outcome.dropouts,
  }
}

// Counts these votes together, whatever their groups.
pub fn count(votes: [Vote], round: Int, wording: Str) -> Outcome {
  claim has_the_opinions(result.opinions, votes, round, wording)
  claim result.abstained == abstentions_in(votes, round, wording)
  claim has_the_dropouts(result.dropouts, votes, round, wording)

  given = votes.filter(vote => vote.round == round and vote.wording == wording)
  var opinions = given.filter_map(vote => vote.opinion)
  opinions.sort_by(opinion => (opinion.rating, opinion.reason[..]))

  parting = votes.filter(vote => {
    vote.round < round and vote.opinion is not none and not is_superseded(votes, vote)
  })

  prove identical(parting, dropouts_last_votes(votes, round))
  restored = parting.filter(vote => vote.wording == wording)
  reworded = parting.filter(vote => vote.wording != wording)
  dropouts = Dropouts {
    last_ratings: Tally.of(restored.filter_map(vote => vote.opinion?.rating)),
    of_other_wordings: reworded.size,
  }

  Outcome { opinions, dropouts, abstained: given.count(vote => vote.opinion is none) }
}

// An abstention replaces no rating, or else a dissenter could go unnoticed by abstaining.
fn is_superseded(votes: [Vote], vote: Vote) -> Bool {
  votes.any(other => {
    other.round > vote.round and other.panelist == vote.panelist and other.opinion is not none
  })
}

// An abstention counts neither for nor against. The panel and each group have the same ratings as
// if those who abstained had skipped the statement.
pub proof fn abstaining_sways_nothing(votes: [Vote], round: Int, wording: Str, group: Group) {
  spec rated = votes.filter(vote => vote.opinion is not none)
  claim opinions_in(votes, round, wording) == opinions_in(rated, round, wording)
  claim ratings_in(votes_from(votes, group), round, wording)
    == ratings_in(votes_from(rated, group), round, wording)
}

// They have the same dropouts too. A flag is made from nothing else, so it's the same as well.
pub proof fn abstaining_flags_like_skipping(votes: [Vote], round: Int, group: Group) {
  spec rated = votes.filter(vote => vote.opinion is not none)
  claim dropouts_last_votes(votes, round) == dropouts_last_votes(rated, round)
  claim dropouts_last_votes(votes_from(votes, group), round)
    == dropouts_last_votes(votes_from(rated, group), round)

  filters_commute(votes, vote => vote.opinion is not none, vote => vote.group == group.id)
  only_ratings_make_dropouts(votes, rated, round)
  only_ratings_make_dropouts(votes_from(votes, group), votes_from(rated, group), round)
}

proof fn only_ratings_make_dropouts(votes: [Vote], rated: [Vote], round: Int) {
  require identical(rated, votes.filter(vote => vote.opinion is not none))
  claim identical(dropouts_last_votes(votes, round), dropouts_last_votes(rated, round))

  filters_combine(
    votes,
    vote => vote.opinion is not none,
    vote => is_dropouts_last(rated, vote, round),
    vote => is_dropouts_last(votes, vote, round),
  )
}

proof fn filters_commute(votes: [Vote], f: fn(Vote) -> Bool, g: fn(Vote) -> Bool) {
  claim identical(votes.filter(f).filter(g), votes.filter(g).filter(f))
}

proof fn filters_combine(
  votes: [Vote],
  f: fn(Vote) -> Bool,
  g: fn(Vote) -> Bool,
  both: fn(Vote) -> Bool,
) {
  require every vote in votes { both(vote) == (f(vote) and g(vote)) }
  claim identical(votes.filter(f).filter(g), votes.filter(both))
}

// A dissenter can't escape the flag by abstaining, whether in this round or an earlier one.
pub proof fn abstaining_hides_no_dropout(votes: [Vote], round: Int, last: Vote) {
  require votes.has(last) and last.opinion is not none and last.round < round
  require every vote in votes {
    if vote.panelist == last.panelist and vote.round > last.round { vote.opinion is none }
  }

  claim dropouts_last_votes(votes, round).has(last)
}

// Whoever rates it in a round isn't one of its dropouts, so they aren't counted twice.
pub proof fn raters_are_not_restored(votes: [Vote], round: Int, answer: Vote) {
  require votes.has(answer) and answer.round == round and answer.opinion is not none
  claim every last in dropouts_last_votes(votes, round) { last.panelist != answer.panelist }
}

pub proof fn each_answer_counts_once(votes: [Vote], round: Int, wording: Str) {
  claim opinions_in(votes, round, wording).size + abstentions_in(votes, round, wording)
    == votes.count(vote => vote.round == round and vote.wording == wording)
}

// They're this round's ratings of this wording, and no others. Their order comes from what they
// say, so it can't show who gave them.
pub spec fn has_the_opinions(opinions: [Opinion], votes: [Vote], round: Int, wording: Str) -> Bool {
  is_permutation(opinions, opinions_in(votes, round, wording)) and every i in 1..opinions.size {
    (opinions[i - 1].rating, opinions[i - 1].reason[..])
      <= (opinions[i].rating, opinions[i].reason[..])
  }
}

// Each dropout is counted once, by their last rating if it was of this wording.
pub spec fn has_the_dropouts(dropouts: Dropouts, votes: [Vote], round: Int, wording: Str) -> Bool {
  last = dropouts_last_votes(votes, round)
  restored = last.filter(vote => vote.wording == wording).filter_map(vote => vote.opinion?.rating)
  dropouts.last_ratings.disagree == restored.count(rating => rating <= 3)
    and dropouts.last_ratings.unsure == restored.count(rating => 4 <= rating <= 6)
    and dropouts.last_ratings.agree == restored.count(rating => rating >= 7)
    and dropouts.of_other_wordings == last.count(vote => vote.wording != wording)
}

// It names the groups that gave too few ratings. If there are none it has every group's count, in
// the lead's order, and otherwise it has no group's.
pub spec fn has_the_groups(
  outcome: Outcome,
  votes: [Vote],
  round: Int,
  wording: Str,
  criteria: Criteria,
) -> Bool {
  short = short_groups(votes, round, wording, criteria)
  outcome.too_few == short
    and outcome.groups.size == (if short.is_empty() { criteria.groups.size } else { 0 })
    and every i, counted in outcome.groups {
      counted.name == criteria.groups[i].name
        and is_count_of(counted, votes_from(votes, criteria.groups[i]), round, wording)
    }
}

pub spec fn short_groups(votes: [Vote], round: Int, wording: Str, criteria: Criteria) -> [Text] {
  criteria.groups
    .filter(group => ratings_in(votes_from(votes, group), round, wording).size < criteria.quorum)
    .map(group => Text(group.name))
}

// `votes` are the group's own.
pub spec fn is_count_of(counted: GroupOutcome, votes: [Vote], round: Int, wording: Str) -> Bool {
  is_permutation(counted.ratings, ratings_in(votes, round, wording))
    and (every i in 1..counted.ratings.size { counted.ratings[i - 1] <= counted.ratings[i] })
    and has_the_dropouts(counted.dropouts, votes, round, wording)
}

pub spec fn votes_from(votes: [Vote], group: Group) -> [Vote] {
  votes.filter(vote => vote.group == group.id)
}

pub spec fn opinions_in(votes: [Vote], round: Int, wording: Str) -> [Opinion] {
  votes
    .filter(vote => vote.round == round and vote.wording == wording)
    .filter_map(vote => vote.opinion)
}

pub spec fn ratings_in(votes: [Vote], round: Int, wording: Str) -> [Rating] {
  opinions_in(votes, round, wording).map(opinion => opinion.rating)
}

pub spec fn abstentions_in(votes: [Vote], round: Int, wording: Str) -> Int {
  votes.count(vote => vote.round == round and vote.wording == wording and vote.opinion is none)
}

// The last rating of each person who rated before `round`, and gave no rating in it or since.
pub spec fn dropouts_last_votes(votes: [Vote], round: Int) -> [Vote] {
  votes.filter(vote => is_dropouts_last(votes, vote, round))
}

pub spec fn is_dropouts_last(votes: [Vote], vote: Vote, round: Int) -> Bool {
  vote.round < round and vote.opinion is not none and every other in votes {
    other.panelist != vote.panelist or other.opinion is none or other.round <= vote.round
  }
}
