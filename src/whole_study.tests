// Plays generated studies against the real server, and compares each round's result with a plain
// model that's written from the brief.
import server/scenarios
import ../share/consensus { FlagKind, Verdict }
import ./helpers { Turn, abstain, grouped_trial, open_trial, skip }
import ./main { play }
import ./results { Finding, Flag }
import ./statements { Wording }

// Most of these ratings are at the edge of a side, and a third of the turns give none.
const drawn_turns: List<Turn> = [skip, abstain, 3, 6, 7, 9]

type DrawnTurn = Turn where drawn_turns.has(it)

data PlannedRound { is_second_wording: Bool, turns: [DrawnTurn; 6] }

fn ratings_among(answers: [Int]) -> List<Int> { answers.filter(rating => rating > 0) }

// The threshold is three quarters, and it takes three ratings.
fn model_verdict(ratings: [Int]) -> Verdict {
  if ratings.size < 3 { return :open }
  if ratings.count(rating => rating > 6) * 4 >= ratings.size * 3 { return :accepted }
  if ratings.count(rating => rating < 4) * 4 >= ratings.size * 3 { :rejected } else { :open }
}

// `given` is this round's ratings, and `latest` has each panelist's most recent one, with its
// wording.
fn model_flag_kind(given: [Int], latest: Map<Int, (Wording, Int)>, wording: Str) -> FlagKind? {
  verdict = model_verdict(given)
  if verdict is :open { return none }
  last = latest.values()
  restored = last.filter(it => it.0 == wording).map(it => it.1)
  if model_verdict(restored) != verdict { return :dropouts }
  opposed = if verdict is :accepted { 1 } else { 9 }
  at_worst = last.map(it => if it.0 == wording { it.1 } else { opposed })
  if model_verdict(at_worst) != verdict { :reworded } else { none }
}

test "every round's verdict and flag match the model's" (plan: [PlannedRound; 4]) with scenarios {
  play(() => {
    trial = open_trial(["Walk."], panel_size: 6)
    var last = Map<Int, (Wording, Int)>(), wording: Wording = "Walk."
    for planned in plan {
      ratings = planned.turns
      trial.rate(1, ratings)
      trial.close_round()
      for panelist, rating in ratings {
        if rating > 0 { last[panelist] = (wording, rating) }
      }

      (found, given) = (trial.finding(1), ratings_among(ratings))
      expect found.wording == wording and found.tally.total() == given.size
      expect found.abstained == ratings.count(rating => rating == abstain)
      expect found.verdict == model_verdict(given)
      expect found.flag?.warning == model_flag_kind(given, last, wording)

      if found.verdict is :open {
        wording = if planned.is_second_wording { "Run." } else { "Walk." }
        trial.reword(1, wording)
      } else if found.flag is not none {
        trial.ask_again(1)
      } else {
        expect trial.open_round() fails e and e.message == "No statement is waiting to be rated."
        return
      }

      trial.open_round()
    }
  })
}

// ## Groups

// What the five people in a group do in a round. The first three are steadier than the rest, or
// else two groups would seldom agree.
type Mood = most_agree | most_disagree | one_wavers | too_few

data GroupPlan { mood: Mood, others: [DrawnTurn; 2] }
data GroupedRound { is_second_wording: Bool, groups: [GroupPlan; 2] }

fn planned_ratings(plan: GroupPlan) -> List<Turn> {
  steady: List<Turn> = match plan.mood {
    :most_agree => [7, 8, 9]
    :most_disagree => [1, 2, 3]
    :one_wavers => [8, 8, 4]
    :too_few => [skip, skip, 8]
  }

  steady + plan.others
}

// `given` is the ratings among this round's `answers`, and `last` is `model_flag_kind`'s `latest`.
data ModelGroup {
  name: Text,
  answers: List<Int> = [],
  given: List<Int> = [],
  last: Map<Int, (Wording, Int)> = Map(),
}

fn check_against_model(found: Finding, groups: [ModelGroup]) {
  expect found.tally.total() == groups.sum(group => group.given.size)
  expect found.abstained == groups.sum(group => group.answers.count(rating => rating == abstain))
  short = groups.filter(group => group.given.size < 3).map(group => group.name)
  expect found.too_few == short
  if not short.is_empty() {
    expect found.verdict is :open and found.flag is none and found.groups.is_empty()
    return
  }

  expect found.groups.size == groups.size
  for i, group in groups {
    shown = found.groups[i]
    expect shown.name == group.name and shown.verdict == model_verdict(group.given)
    expect shown.spread == List.filled_by(9, at => group.given.count(rating => rating == at + 1))
  }

  expect (found.verdict is :accepted) == groups.all(it => model_verdict(it.given) is :accepted)
  expect (found.verdict is :rejected) == groups.all(it => model_verdict(it.given) is :rejected)
  if found.verdict is not :open {
    for kind in [FlagKind.dropouts, FlagKind.reworded] {
      raising = groups.filter(it => model_flag_kind(it.given, it.last, found.wording) == kind)
      if raising.is_empty() { continue }
      expect found.flag
        == Flag { warning: kind, dropouts: none, groups: raising.map(it => it.name) }
      return
    }
  }

  expect found.flag is none
}

fn play_grouped(plan: [GroupedRound]) {
  trial = grouped_trial(["Walk."], 5, 5)
  var groups = [ModelGroup { name: "Clinicians" }, ModelGroup { name: "Patients" }]
  var wording: Wording = "Walk."
  for planned in plan {
    trial.rate(1, planned.groups.flat_map(planned_ratings))
    trial.close_round()
    for i, edit group in groups {
      ratings = planned_ratings(planned.groups[i])
      group.answers = ratings
      group.given = ratings_among(ratings)
      for panelist, rating in ratings {
        if rating > 0 { group.last[panelist] = (wording, rating) }
      }
    }

    found = trial.finding(1)
    expect found.wording == wording
    check_against_model(found, groups)
    if found.verdict is :open {
      wording = if planned.is_second_wording { "Run." } else { "Walk." }
      trial.reword(1, wording)
    } else if found.flag is not none {
      trial.ask_again(1)
    } else {
      expect trial.open_round() fails e and e.message == "No statement is waiting to be rated."
      return
    }

    trial.open_round()
  }
}

test "with groups, every round's result matches the model's" (plan: [GroupedRound; 4])
    with scenarios {
  play(() => play_grouped(plan))
}

// Generated studies seldom lose just the people that a flag takes. Here each group's last two are
// against it in round 1, and in round 2 the rest agree.
test "whichever dissenters drop out, the flag matches the model's" with scenarios {
  play(() => {
    (mood, dissent) = each((Mood.most_agree, 3), (Mood.most_disagree, 7))
    assent = if mood is :most_agree { 7 } else { 3 }
    split = GroupPlan { mood, others: [dissent, dissent] }
    clinicians = GroupPlan { mood, others: [skip, each(skip, assent)] }
    patients = GroupPlan { mood, others: [skip, each(skip, assent)] }
    play_grouped([
      GroupedRound { is_second_wording: each(false, true), groups: [split, split] },
      GroupedRound { is_second_wording: false, groups: [clinicians, patients] },
    ])
  })
}

fn gone() -> DrawnTurn { each(skip, abstain) }

// Two patients dissent in round 1, and round 2 stays open. Each then abstains or gives no answer.
test "whenever dissenters abstain, the flag matches the model's" with scenarios {
  play(() => {
    steady = GroupPlan { mood: :most_agree, others: [skip, skip] }
    patients = [
      GroupPlan { mood: :most_agree, others: [3, 3] },
      GroupPlan { mood: :one_wavers, others: [abstain, gone()] },
      GroupPlan { mood: :most_agree, others: [gone(), gone()] },
    ]

    is_second_wording = each(false, true)
    play_grouped(patients.map(plan => GroupedRound { is_second_wording, groups: [steady, plan] }))
  })
}
