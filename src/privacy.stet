// Proves that a panel is anonymous, in two halves. A reply doesn't depend on anyone else's saved
// answer, so others' ratings only arrive by way of outcomes. And an outcome doesn't depend on who
// gave what. Nothing calls this code.
part privacy_lemmas

import calls { Edit }
import server/backend { User }
import ../share/consensus { Criteria, Dropouts, Group }
import ../share/response { Response }
import ./answers { Opinion, Question }
import ./closing
import ./counting { Vote, is_dropouts_last, opinions_in, ratings_in, votes_from }
import ./list_lemmas { permutation_filter_map }
import ./report
import ./results
import ./rounds
import ./state { Answer, AnswerKey, GroupOutcome, Outcome, QuestionKey, State }
import ./statements
import ./studies

// ## Replies

// Every query about studies that a panelist may call. Add a case for each new one.
pub type PanelistQuery = mine | overview(Text) | sheet(Text) | standings(Text) | history(Text, Int)

// The lead's own queries, apart from `panel.list`, which reads the store for itself.
pub type LeadQuery = plan | statements | next_round | progress | rounds

// Adding, changing or removing someone else's answer makes no difference to any reply or refusal.
pub fn panelist_cannot_tell(
  db: State,
  user: User,
  query: PanelistQuery,
  key: AnswerKey,
  answer: Answer?,
) -> ProofOnly<Bool> fails nothing {
  claim result

  if key.3 == user.id { return proof_only(true) }
  other = with_answer(db, key, answer)
  match query {
    :mine => are_same(() => studies.mine(user, db), () => studies.mine(user, other))
    :overview(id) =>
      are_same(() => studies.overview(user, db, id), () => studies.overview(user, other, id))
    :sheet(id) => are_same(() => answers.sheet(user, db, id), () => answers.sheet(user, other, id))
    :standings(id) =>
      are_same(() => results.standings(user, db, id), () => results.standings(user, other, id))
    :history(id, number) => are_same(
      () => results.history(user, db, id, number),
      () => results.history(user, other, id, number),
    )
  }
}

// Nor to what saving an answer of one's own replies.
pub fn saving_cannot_tell(
  db: State,
  user: User,
  id: Text,
  question: Question,
  change: Edit<Response?>,
  key: AnswerKey,
  answer: Answer?,
) -> ProofOnly<Bool> fails nothing {
  claim result

  if key.3 == user.id { return proof_only(true) }
  var first = copy db, second = with_answer(db, key, answer)

  // allow(lost-edit): only the reply matters
  before = reply(() => answers.save(user, edit first, id, question, change))

  // allow(lost-edit): only the reply matters
  after = reply(() => answers.save(user, edit second, id, question, change))
  proof_only(identical(before, after))
}

// The lead may see who has answered, so this only changes what an answer says, which includes
// whether it's an abstention.
pub fn lead_cannot_tell(
  db: State,
  user: User,
  id: Text,
  query: LeadQuery,
  key: AnswerKey,
  answer: Answer,
) -> ProofOnly<Bool> fails nothing {
  claim result

  if not db.answers.has(key) { return proof_only(true) }
  other = with_answer(db, key, answer)
  match query {
    :plan => are_same(() => studies.plan(user, db, id), () => studies.plan(user, other, id))
    :statements =>
      are_same(() => statements.list(user, db, id), () => statements.list(user, other, id))
    :next_round => are_same(() => rounds.next(user, db, id), () => rounds.next(user, other, id))
    :progress => {
      spec round = db.studies.row(id)?.round else 0
      proof same_progress(db, other, id, round, db.asked_in(id, round), db.panelists_of(id))
      are_same(() => closing.progress(user, db, id), () => closing.progress(user, other, id))
    }
    :rounds => are_same(() => report.rounds(user, db, id), () => report.rounds(user, other, id))
  }
}

fn with_answer(db: State, key: AnswerKey, answer: Answer?) -> State {
  var changed = copy db
  if answer is some(given) { changed.answers.put(key, given) } else { changed.answers.remove(key) }
  changed
}

type Reply<T, E> = sent(T) | refused(E)

fn reply<T, E>(call: fn() -> T fails E) -> Reply<T, E> {
  :sent(call() catch failure { return :refused(failure) })
}

fn are_same<T, E>(first: fn() -> T fails E, second: fn() -> T fails E) -> ProofOnly<Bool> {
  (before, after) = (reply(first), reply(second))
  proof_only(identical(before, after))
}

// ## Outcomes

// If two people had given each other's answers to one statement, its outcomes would be the same,
// whether they rated it or abstained. Each answer keeps its group, so if the study has groups, the
// two are in the same one. Nothing is required of their answers to any other statement, so no
// outcomes can show whether two answers to different statements came from one person. rules.stet
// proves `follows_from_answers` of every outcome as it's saved.
pub proof fn outcomes_are_unsigned(
  db: State,
  other: State,
  question: QuestionKey,
  outcome: Outcome,
  other_outcome: Outcome,
  bo: Text,
  cy: Text,
) {
  require db.follows_from_answers(question, outcome)
  require other.follows_from_answers(question, other_outcome)
  require db.questions.row(question) == other.questions.row(question)
  require identical(db.studies.row(question.0)?.criteria, other.studies.row(question.0)?.criteria)
  require is_permutation(
    other.saved_votes(question.0, question.1),
    db.saved_votes(question.0, question.1).map(vote => exchanged(vote, bo, cy)),
  )
  claim outcome == other_outcome

  wording = db.questions.row(question) else return
  votes = db.saved_votes(question.0, question.1)
  others = other.saved_votes(question.0, question.1)
  same_opinions(
    outcome.opinions, other_outcome.opinions, votes, others, question.2, wording, bo, cy,
  )
  same_dropouts(
    outcome.dropouts, other_outcome.dropouts, votes, others, question.2, wording, bo, cy,
  )

  study = db.studies.row(question.0) else return
  same_groups(outcome, other_outcome, study.criteria, votes, others, question.2, wording, bo, cy)
}

// If a group gave too few ratings, the round's answers could be dealt out afresh among those who
// gave them, across groups too, and its finding and reasons would be the same. That includes its
// abstentions, so long as the same groups are short. Nothing is required of earlier rounds.
pub proof fn small_groups_are_hidden(
  db: State,
  other: State,
  criteria: Criteria,
  question: QuestionKey,
  wording: Text,
  outcome: Outcome,
  other_outcome: Outcome,
) {
  require db.follows_from_answers(question, outcome)
  require other.follows_from_answers(question, other_outcome)
  require db.questions.row(question) == wording and other.questions.row(question) == wording
  require db.studies.row(question.0) is some(study) and identical(study.criteria, criteria)
  require other.studies.row(question.0) is some(study) and identical(study.criteria, criteria)

  spec (votes, others) =
    (db.saved_votes(question.0, question.1), other.saved_votes(question.0, question.1))
  spec round = question.2

  require is_permutation(opinions_in(votes, round, wording), opinions_in(others, round, wording))
  require counting.abstentions_in(votes, round, wording)
    == counting.abstentions_in(others, round, wording)
  require every group in criteria.groups {
    (ratings_in(votes_from(votes, group), round, wording).size < criteria.quorum)
      == (ratings_in(votes_from(others, group), round, wording).size < criteria.quorum)
  }

  require any group in criteria.groups {
    ratings_in(votes_from(votes, group), round, wording).size < criteria.quorum
  }

  claim outcome.groups.is_empty() and outcome.opinions == other_outcome.opinions
  claim if results.judge(criteria, round, wording, outcome) returns finding {
    if results.judge(criteria, round, wording, other_outcome) returns other_finding {
      identical(finding, other_finding)
    }
  }

  permutation_sorted(
    outcome.opinions,
    other_outcome.opinions,
    (a, b) => (a.rating, a.reason[..]) < (b.rating, b.reason[..]),
  )
  same_too_few(outcome, other_outcome, criteria, votes, others, round, wording)
  same_finding(outcome, other_outcome, criteria, round, wording)
}

spec fn exchanged(vote: Vote, bo: Text, cy: Text) -> Vote {
  Vote {
    ..vote,
    panelist: if vote.panelist == bo {
      cy
    } else if vote.panelist == cy {
      bo
    } else {
      vote.panelist
    },
  }
}
