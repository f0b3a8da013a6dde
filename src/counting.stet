// Turns the signed answers to one statement into a round's unsigned outcome.
part counting_proofs
part counting_specs

import ../share/consensus { Criteria, Dropouts, Group, Rating, Tally }
import ./list_lemmas { filters_combine, filters_commute }
import ./state { GroupOutcome, Opinion, Outcome }

// An abstention has no opinion.
pub data Vote { panelist: Text, round: Int, wording: Text, opinion: Opinion?, group: Int? = none }

// Counts the whole panel, and then each group by itself. `votes` are from this round and every
// earlier one, in any order.
pub fn count_by_group(votes: [Vote], round: Int, wording: Str, criteria: Criteria) -> Outcome {
  claim has_the_opinions(result.opinions, votes, round, wording)
  claim result.abstained == abstentions_in(votes, round, wording)
  claim has_the_dropouts(result.dropouts, votes, round, wording)
  claim has_the_groups(result, votes, round, wording, criteria)

  Outcome { opinions, dropouts, abstained, .. } = take count(votes, round, wording)
  too_few = criteria.groups
    .filter(group => rating_count(votes, round, wording, group) < criteria.quorum)
    .map(group => Text(group.name))
  prove too_few == short_groups(votes, round, wording, criteria)
  if not too_few.is_empty() { return Outcome { opinions, dropouts, too_few, abstained } }
  groups = criteria.groups.map(group => count_group(votes, round, wording, group))
  Outcome { opinions, dropouts, groups, abstained }
}

fn rating_count(votes: [Vote], round: Int, wording: Str, group: Group) -> Int {
  claim result == ratings_in(votes_from(votes, group), round, wording).size

  votes.count(vote => {
    vote.group == group.id
      and vote.round == round
      and vote.wording == wording
      and vote.opinion is not none
  })
}

fn count_group(votes: [Vote], round: Int, wording: Str, group: Group) -> GroupOutcome {
  claim result.name == group.name
  claim is_count_of(result, votes_from(votes, group), round, wording)

  outcome = count(votes.filter(vote => vote.group == group.id), round, wording)
  GroupOutcome {
    name: group.name,
    ratings: outcome.opinions.map(opinion => opinion.rating),
    dropouts: outcome.dropouts,
  }
}

// Counts these votes together, whatever their groups.
pub fn count(votes: [Vote], round: Int, wording: Str) -> Outcome {
  claim has_the_opinions(result.opinions, votes, round, wording)
  claim result.abstained == abstentions_in(votes, round, wording)
  claim has_the_dropouts(result.dropouts, votes, round, wording)

  given = votes.filter(vote => vote.round == round and vote.wording == wording)
  var opinions = given.filter_map(vote => vote.opinion)
  opinions.sort_by(opinion => (opinion.rating, opinion.reason[..]))

  parting = votes.filter(vote => {
    vote.round < round and vote.opinion is not none and not is_superseded(votes, vote)
  })

  prove identical(parting, dropouts_last_votes(votes, round))
  restored = parting.filter(vote => vote.wording == wording)
  reworded = parting.filter(vote => vote.wording != wording)
  dropouts = Dropouts {
    last_ratings: Tally.of(restored.filter_map(vote => vote.opinion?.rating)),
    of_other_wordings: reworded.size,
  }

  Outcome { opinions, dropouts, abstained: given.count(vote => vote.opinion is none) }
}

// An abstention replaces no rating, or else a dissenter could go unnoticed by abstaining.
fn is_superseded(votes: [Vote], vote: Vote) -> Bool {
  votes.any(other => {
    other.round > vote.round and other.panelist == vote.panelist and other.opinion is not none
  })
}
