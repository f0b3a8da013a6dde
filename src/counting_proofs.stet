// Proves what follows from counting_specs.stet about abstentions and dropouts.
part of counting

// An abstention counts neither for nor against. The panel and each group have the same ratings as
// if those who abstained had skipped the statement.
pub proof fn abstaining_sways_nothing(votes: [Vote], round: Int, wording: Str, group: Group) {
  spec rated = votes.filter(vote => vote.opinion is not none)
  claim opinions_in(votes, round, wording) == opinions_in(rated, round, wording)
  claim ratings_in(votes_from(votes, group), round, wording)
    == ratings_in(votes_from(rated, group), round, wording)
}

// They have the same dropouts too. A flag is made from nothing else, so it's the same as well.
pub proof fn abstaining_flags_like_skipping(votes: [Vote], round: Int, group: Group) {
  spec rated = votes.filter(vote => vote.opinion is not none)
  claim dropouts_last_votes(votes, round) == dropouts_last_votes(rated, round)
  claim dropouts_last_votes(votes_from(votes, group), round)
    == dropouts_last_votes(votes_from(rated, group), round)

  filters_commute(votes, vote => vote.opinion is not none, vote => vote.group == group.id)
  only_ratings_make_dropouts(votes, rated, round)
  only_ratings_make_dropouts(votes_from(votes, group), votes_from(rated, group), round)
}

proof fn only_ratings_make_dropouts(votes: [Vote], rated: [Vote], round: Int) {
  require identical(rated, votes.filter(vote => vote.opinion is not none))
  claim identical(dropouts_last_votes(votes, round), dropouts_last_votes(rated, round))

  filters_combine(
    votes,
    vote => vote.opinion is not none,
    vote => is_dropouts_last(rated, vote, round),
    vote => is_dropouts_last(votes, vote, round),
  )
}

// A dissenter can't escape the flag by abstaining, whether in this round or an earlier one.
pub proof fn abstaining_hides_no_dropout(votes: [Vote], round: Int, last: Vote) {
  require votes.has(last) and last.opinion is not none and last.round < round
  require every vote in votes {
    if vote.panelist == last.panelist and vote.round > last.round { vote.opinion is none }
  }

  claim dropouts_last_votes(votes, round).has(last)
}

// Whoever rates it in a round isn't one of its dropouts, so they aren't counted twice.
pub proof fn raters_are_not_restored(votes: [Vote], round: Int, answer: Vote) {
  require votes.has(answer) and answer.round == round and answer.opinion is not none
  claim every last in dropouts_last_votes(votes, round) { last.panelist != answer.panelist }
}

pub proof fn each_answer_counts_once(votes: [Vote], round: Int, wording: Str) {
  claim opinions_in(votes, round, wording).size + abstentions_in(votes, round, wording)
    == votes.count(vote => vote.round == round and vote.wording == wording)
}
