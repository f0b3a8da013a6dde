// Turns the signed answers to one statement into a round's unsigned outcome.
import ../share/consensus { Dropouts, Tally }
import ./state { Opinion, Outcome }

pub data Vote { panelist: Text, round: Int, wording: Text, opinion: Opinion }

// `votes` are from this round and every earlier one, in any order.
pub fn count(votes: [Vote], round: Int, wording: Str) -> Outcome {
  // The outcome has this round's answers to this wording, and no others.
  claim is_permutation(
    result.opinions,
    votes.filter(vote => vote.round == round and vote.wording == wording).map(vote => vote.opinion),
  )

  // Their order comes from what they say, so it can't show who gave them.
  claim every i in 1..result.opinions.size {
    (result.opinions[i - 1].rating, result.opinions[i - 1].reason[..])
      <= (result.opinions[i].rating, result.opinions[i].reason[..])
  }

  // Each dropout is counted once, by their last rating if it was of this wording.
  claim result.dropouts.last_ratings.disagree
    == votes.count(vote => is_restored(votes, vote, round, wording) and vote.opinion.rating <= 3)
  claim result.dropouts.last_ratings.unsure == votes.count(
    vote => is_restored(votes, vote, round, wording) and 4 <= vote.opinion.rating <= 6
  )
  claim result.dropouts.last_ratings.agree
    == votes.count(vote => is_restored(votes, vote, round, wording) and vote.opinion.rating >= 7)
  claim result.dropouts.of_other_wordings
    == votes.count(vote => is_dropouts_last(votes, vote, round) and vote.wording != wording)

  var opinions =
    votes.filter(vote => vote.round == round and vote.wording == wording).map(vote => vote.opinion)
  opinions.sort_by(opinion => (opinion.rating, opinion.reason[..]))

  parting = votes.filter(vote => vote.round < round and not is_superseded(votes, vote))
  restored = parting.filter(vote => vote.wording == wording)
  reworded = parting.filter(vote => vote.wording != wording)
  dropouts = Dropouts {
    last_ratings: Tally.of(restored.map(vote => vote.opinion.rating)),
    of_other_wordings: reworded.size,
  }

  Outcome { opinions, dropouts }
}

fn is_superseded(votes: [Vote], vote: Vote) -> Bool {
  votes.any(other => other.round > vote.round and other.panelist == vote.panelist)
}

spec fn is_dropouts_last(votes: [Vote], vote: Vote, round: Int) -> Bool {
  vote.round < round
    and every other in votes { other.panelist != vote.panelist or other.round <= vote.round }
}

spec fn is_restored(votes: [Vote], vote: Vote, round: Int, wording: Str) -> Bool {
  is_dropouts_last(votes, vote, round) and vote.wording == wording
}
