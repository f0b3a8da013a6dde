// Turns the signed answers to one statement into a round's unsigned outcome.
import ../share/consensus { Criteria, Dropouts, Group, Tally }
import ./state { GroupOutcome, Opinion, Outcome }

pub data Vote { panelist: Text, round: Int, wording: Text, opinion: Opinion, group: Int? = none }

// Counts the whole panel, and then each group by itself. `votes` are from this round and every
// earlier one, in any order.
pub fn count_by_group(votes: [Vote], round: Int, wording: Str, criteria: Criteria) -> Outcome {
  Outcome { opinions, dropouts, .. } = take count(votes, round, wording)
  counted = criteria.groups.map(group => count_group(votes, round, wording, group))
  too_few = counted.filter(group => group.ratings.size < criteria.quorum).map(group => group.name)
  Outcome { opinions, dropouts, groups: if too_few.is_empty() { counted } else { [] }, too_few }
}

fn count_group(votes: [Vote], round: Int, wording: Str, group: Group) -> GroupOutcome {
  outcome = count(votes.filter(vote => vote.group == group.id), round, wording)
  GroupOutcome {
    name: group.name,
    ratings: outcome.opinions.map(opinion => opinion.rating),
    dropouts: outcome.dropouts,
  }
}

// Counts these votes together, whatever their groups.
pub fn count(votes: [Vote], round: Int, wording: Str) -> Outcome {
  claim has_the_opinions(result.opinions, votes, round, wording)
  claim has_the_dropouts(result.dropouts, votes, round, wording)

  var opinions =
    votes.filter(vote => vote.round == round and vote.wording == wording).map(vote => vote.opinion)
  opinions.sort_by(opinion => (opinion.rating, opinion.reason[..]))

  parting = votes.filter(vote => vote.round < round and not is_superseded(votes, vote))
  prove identical(parting, dropouts_last_votes(votes, round))
  restored = parting.filter(vote => vote.wording == wording)
  reworded = parting.filter(vote => vote.wording != wording)
  dropouts = Dropouts {
    last_ratings: Tally.of(restored.map(vote => vote.opinion.rating)),
    of_other_wordings: reworded.size,
  }

  Outcome { opinions, dropouts }
}

fn is_superseded(votes: [Vote], vote: Vote) -> Bool {
  votes.any(other => other.round > vote.round and other.panelist == vote.panelist)
}

// They're this round's answers to this wording, and no others. Their order comes from what they
// say, so it can't show who gave them.
pub spec fn has_the_opinions(opinions: [Opinion], votes: [Vote], round: Int, wording: Str) -> Bool {
  is_permutation(
    opinions,
    votes.filter(vote => vote.round == round and vote.wording == wording).map(vote => vote.opinion),
  )
    and every i in 1..opinions.size {
      (opinions[i - 1].rating, opinions[i - 1].reason[..])
        <= (opinions[i].rating, opinions[i].reason[..])
    }
}

// Each dropout is counted once, by their last rating if it was of this wording.
pub spec fn has_the_dropouts(dropouts: Dropouts, votes: [Vote], round: Int, wording: Str) -> Bool {
  last = dropouts_last_votes(votes, round)
  restored = last.filter(vote => vote.wording == wording).map(vote => vote.opinion.rating)
  dropouts.last_ratings.disagree == restored.count(rating => rating <= 3)
    and dropouts.last_ratings.unsure == restored.count(rating => 4 <= rating <= 6)
    and dropouts.last_ratings.agree == restored.count(rating => rating >= 7)
    and dropouts.of_other_wordings == last.count(vote => vote.wording != wording)
}

// The last vote of each person who voted before `round`, and hasn't since.
pub spec fn dropouts_last_votes(votes: [Vote], round: Int) -> [Vote] {
  votes.filter(vote => is_dropouts_last(votes, vote, round))
}

pub spec fn is_dropouts_last(votes: [Vote], vote: Vote, round: Int) -> Bool {
  vote.round < round
    and every other in votes { other.panelist != vote.panelist or other.round <= vote.round }
}
