fn tally(disagree: Headcount, unsure: Headcount, agree: Headcount) -> Tally {
  Tally { disagree, unsure, agree }
}

const usual = Criteria { threshold: 75, quorum: 3 }

expect Tally.of([1, 3, 4, 6, 6, 7, 8, 9, 9]) == tally(2, 3, 4)

test "a share that just meets the threshold settles a statement" {
  expect usual.verdict(tally(1, 0, 3)) is :accepted
  expect usual.verdict(tally(3, 1, 0)) is :rejected
  expect usual.verdict(tally(0, 4, 0)) is :open
}

test "a share that only rounds to the threshold doesn't" {
  expect usual.verdict(tally(13, 0, 38)) is :open  // 74.5%
  expect Criteria { threshold: 67 }.verdict(tally(1, 0, 2)) is :open
  expect Criteria { threshold: 66 }.verdict(tally(1, 0, 2)) is :accepted
  expect Criteria { threshold: 51 }.verdict(tally(2, 0, 2)) is :open
}

test "too few ratings settle nothing" {
  expect usual.verdict(tally(0, 0, each(0, 1, 2))) is :open
  expect usual.verdict(tally(0, 0, 3)) is :accepted
}

test "agreement is flagged only if the dropouts would undo it" {
  expect usual.flag_kind(tally(0, 0, 3), Dropouts { last_ratings: tally(1, 0, 0) }) is none
  expect usual.flag_kind(tally(0, 0, 3), Dropouts { last_ratings: tally(1, 1, 0) }) == :dropouts
  expect usual.flag_kind(tally(0, 0, 3), Dropouts { last_ratings: tally(2, 0, 3) }) is none
  expect usual.flag_kind(tally(3, 0, 0), Dropouts { last_ratings: tally(0, 0, 20) }) == :dropouts
  expect usual.flag_kind(tally(1, 1, 1), Dropouts { last_ratings: tally(0, 0, 20) }) is none
}

test "those who only rated another wording count against either verdict" {
  given = each(tally(0, 0, 3), tally(3, 0, 0))
  expect usual.flag_kind(given, Dropouts { of_other_wordings: 1 }) is none
  expect usual.flag_kind(given, Dropouts { of_other_wordings: 2 }) == :reworded
}

expect percent(3, 4) == "75%"
expect percent(2, 3) == "66.6%"
expect percent(0, 0) == "0%"
