// Studies that have been played to a result, which several files' tests look at.
import ./helpers { Trial, grouped_draft, grouped_trial, open_trial, skip }
import ./statements

// In round 1, "Fast." is rejected and "Nap." accepted. In round 2 Ed and Flo are gone. They had
// held up "Walk.", which is now accepted, and "Swim." stays open.
pub fn trial_with_dropouts() -> Trial {
  trial = open_trial(["Walk.", "Swim.", "Fast.", "Nap."], panel_size: 5)
  trial.rate(1, [8, 8, 7, 2, 5])
  trial.rate(2, [8, 2, 5, 8, 2])
  trial.rate(3, [1, 2, 3, 3, 9])
  trial.rate(4, [9, 9, 9, 9, 7])
  trial.next_round()
  trial.rate(1, [9, 8, 7])
  trial.rate(2, [7, 7, 3])
  trial.close_round()
  trial
}

// Everything is accepted in round 2, once Ed and Flo have left. They had held up "Walk." and
// "Swim.", which has since been reworded, and "Walk!" is new.
pub fn trial_with_both_flags() -> Trial {
  trial = open_trial(["Walk.", "Swim."], panel_size: 5)
  for number in [1, 2] { trial.rate(number, [8, 8, 8, 1, 1]) }
  trial.close_round()
  trial.reword(2, "Swim weekly.")
  trial.lead.send(Server.statements.add(trial.id, "Walk!"))
  trial.leave([3, 4])
  trial.open_round()
  for number in [1, 2, 3] { trial.rate(number, [8, 8, 8]) }
  trial.close_round()
  trial
}

// "Walk." is rejected in round 2, which the two who were for it skip.
pub fn trial_with_flagged_rejection() -> Trial {
  trial = open_trial(["Walk."], panel_size: 5)
  trial.rate(1, [2, 2, 2, 9, 9])
  trial.next_round()
  trial.rate(1, [2, 2, 2, skip, skip])
  trial.close_round()
  trial
}

// ## Groups

// Nine clinicians are for it, and all three patients are against.
pub fn split_trial() -> Trial {
  trial = grouped_trial(["Walk."], 9, 3)
  trial.rate(1, List.filled(9, 8) + [2, 2, 3])
  trial.close_round()
  trial
}

// Only two of the three patients rate "Swim.", and all ten people rate "Walk.".
pub fn trial_with_too_few() -> Trial {
  trial = grouped_draft(["Swim.", "Walk."], [("Clinicians", 4), ("Carers", 3), ("Patients", 3)])
  trial.open_round()
  trial.rate(1, List.filled(7, 8) + [9, 2])
  trial.rate(2, [9, 9, 9, 9, 8, 8, 8, 7, 7, 7])
  trial.close_round()
  trial
}

// Two of five patients hold up "Walk." in round 1. `leavers` of them then leave, and in round 2
// everyone else agrees to `wording`.
pub fn trial_with_lost_patients(leavers: Int, wording: statements.Wording = "Walk.") -> Trial {
  trial = grouped_trial(["Walk."], 9, 5)
  trial.rate(1, List.filled(12, 8) + [1, 1])
  trial.close_round()
  expect trial.finding(1).verdict is :open
  trial.leave([13, 12][..leavers])
  trial.reword(1, wording)
  trial.open_round()
  trial.rate(1, List.filled(14 - leavers, 8))
  trial.close_round()
  expect trial.finding(1).verdict is :accepted
  trial
}

// Two dissenting patients leave as it's reworded, and two dissenting clinicians a round later.
pub fn trial_with_both_kinds_of_dropout() -> Trial {
  trial = grouped_trial(["Run."], 5, 5)
  trial.rate(1, [8, 8, 8, 1, 1, 8, 8, 8, 1, 1])
  trial.close_round()
  trial.reword(1, "Run daily.")
  trial.leave([8, 9])
  trial.open_round()
  trial.rate(1, [8, 8, 8, 1, 1, 8, 8, 8])
  trial.close_round()
  trial.leave([3, 4])
  trial.open_round()
  trial.rate(1, [8, 8, 8, skip, skip, 8, 8, 8])
  trial.close_round()
  trial
}
