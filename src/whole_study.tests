// Plays generated studies against the real server, and compares each round's result with a plain
// model that's written from the brief.
import server/scenarios
import ../share/consensus { Verdict, Warning }
import ./helpers { open_trial }
import ./main { play }
import ./statements { Wording }

type Choice = skips | disagrees | is_unsure | agrees | agrees_strongly

table rating_for(choice: Choice) -> Int {
  :skips           => 0
  :disagrees       => 3
  :is_unsure       => 6
  :agrees          => 7
  :agrees_strongly => 9
}

data PlannedRound { is_second_wording: Bool, choices: [Choice; 6] }

// The threshold is three quarters, and it takes three ratings.
fn model_verdict(ratings: [Int]) -> Verdict {
  if ratings.size < 3 { return :open }
  if ratings.count(rating => rating > 6) * 4 >= ratings.size * 3 { return :accepted }
  if ratings.count(rating => rating < 4) * 4 >= ratings.size * 3 { :rejected } else { :open }
}

// `last` has each panelist's most recent rating, with its wording.
fn model_warning(given: [Int], last: [(Wording, Int)], wording: Str) -> Warning? {
  verdict = model_verdict(given)
  if verdict is :open { return none }
  restored = last.filter(it => it.0 == wording).map(it => it.1)
  if model_verdict(restored) != verdict { return :dropouts }
  opposed = if verdict is :accepted { 1 } else { 9 }
  at_worst = last.map(it => if it.0 == wording { it.1 } else { opposed })
  if model_verdict(at_worst) != verdict { :reworded } else { none }
}

test "every round's verdict and warning match the model's" (plan: [PlannedRound; 4])
    with scenarios {
  play(() => {
    trial = open_trial(["Walk."], panel_size: 6)
    var last = Map<Int, (Wording, Int)>(), wording: Wording = "Walk."
    for planned in plan {
      ratings = planned.choices.map(rating_for)
      trial.rate(1, ratings)
      trial.close_round()
      for panelist, rating in ratings {
        if rating > 0 { last[panelist] = (wording, rating) }
      }

      (found, given) = (trial.finding(1), ratings.filter(rating => rating > 0))
      expect found.wording == wording and found.tally.total() == given.size
      expect found.verdict == model_verdict(given)
      expect found.flag?.warning == model_warning(given, last.values(), wording)

      if found.verdict is :open {
        wording = if planned.is_second_wording { "Run." } else { "Walk." }
        trial.reword(1, wording)
      } else if found.flag is not none {
        trial.lead.send(Server.statements.ask_again(trial.id, trial.statement(1).id, true))
      } else {
        expect trial.open_round() fails e and e.message == "No statement is waiting to be rated."
        return
      }

      trial.open_round()
    }
  })
}
