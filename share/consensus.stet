// How ratings become a verdict, and when that verdict needs a flag. It's all in whole numbers,
// so nothing is ever rounded up to the threshold.

pub type Rating = Int where 1 <= it <= 9, "Choose a rating from 1 to 9."

pub const all_ratings: List<Rating> = [1, 2, 3, 4, 5, 6, 7, 8, 9]

// More than half, so that a statement can't be both accepted and rejected.
pub type Threshold = Int where 51 <= it <= 100, "Choose a whole percentage from 51 to 100."
pub type Quorum = Int where 2 <= it <= 100, "Choose a number from 2 to 100."

pub type GroupName = Text
  where not it.is_blank() and it.char_count() <= 40, "Enter a name of up to 40 characters."

// A part of the panel that has to agree by itself. Its id stays when it's renamed.
pub data Group { key id: Int, name: GroupName }

pub const max_groups = 6

// `quorum` is the fewest ratings that can settle a statement. If there are groups, both numbers
// apply to each of them.
pub data Criteria { threshold: Threshold = 75, quorum: Quorum = 3, groups: List<Group> = [] }

pub fn Criteria.group_name(self, id: Int?) -> Text? {
  (try @groups.first_where(group => group.id == id)).name
}

pub type Side = disagree | unsure | agree

pub table side_of(rating: Rating) -> Side {
  1..=3 => :disagree
  4..=6 => :unsure
  else  => :agree
}

// The limit is far above any panel's size, and only shows that the sums below can't overflow.
pub type Headcount = Int where 0 <= it <= 1 << 32

pub data Tally { disagree: Headcount = 0, unsure: Headcount = 0, agree: Headcount = 0 }

pub fn Tally.of(ratings: [Rating]) -> Tally {
  claim result.disagree == ratings.count(rating => rating <= 3)
  claim result.unsure == ratings.count(rating => 4 <= rating <= 6)
  claim result.agree == ratings.count(rating => rating >= 7)

  Tally {
    disagree: ratings.count(rating => side_of(rating) is :disagree),
    unsure: ratings.count(rating => side_of(rating) is :unsure),
    agree: ratings.count(rating => side_of(rating) is :agree),
  }
}

pub fn Tally.total(self) -> Int { @disagree + @unsure + @agree }

pub type Verdict = accepted | rejected | open

// How many of `total` ratings have to be on one side.
pub fn Criteria.needed(self, total: Int) -> Int { (@threshold * total).ceil_div(100) }

// The rule as it's told to the panel. The claims below compare the code with this.
pub spec fn by_the_rule(criteria: Criteria, disagree: Int, unsure: Int, agree: Int) -> Verdict {
  total = disagree + unsure + agree
  if total < criteria.quorum { return :open }
  if agree * 100 >= criteria.threshold * total { return :accepted }
  if disagree * 100 >= criteria.threshold * total { :rejected } else { :open }
}

pub fn Criteria.verdict(self, given: Tally) -> Verdict {
  claim result == by_the_rule(self, given.disagree, given.unsure, given.agree)

  // Nothing is ever settled by a tie or a minority.
  claim if result is :accepted { given.agree > given.unsure + given.disagree }
  claim if result is :rejected { given.disagree > given.unsure + given.agree }

  @decide(given.disagree, given.agree, given.total())
}

fn Criteria.decide(self, disagree: Int, agree: Int, total: Int) -> Verdict {
  if total < @quorum { return :open }
  if agree >= @needed(total) { return :accepted }
  if disagree >= @needed(total) { :rejected } else { :open }
}

// The people who rated a statement in an earlier round, and gave it no rating in this one.
pub data Dropouts {
  last_ratings: Tally = Tally {},    // of those whose last rating was of this wording
  of_other_wordings: Headcount = 0,  // Their ratings can't be pooled, so only their number is kept.
}

// Why an agreement is flagged.
pub type FlagKind =
  | dropouts  // Restoring their last ratings would undo the agreement.
  | reworded  // It would be undone if those who last rated another wording were against this one.

pub fn Criteria.flag_kind(self, given: Tally, dropouts: Dropouts) -> FlagKind? {
  spec last = dropouts.last_ratings
  spec apparent = by_the_rule(self, given.disagree, given.unsure, given.agree)
  spec restored = by_the_rule(
    self,
    given.disagree + last.disagree,
    given.unsure + last.unsure,
    given.agree + last.agree,
  )

  claim (result == some(:dropouts)) == (apparent != :open and restored != apparent)
  claim if apparent is :open or dropouts == Dropouts {} { result is none }

  verdict = @verdict(given)
  if verdict is :open { return none }
  disagree = given.disagree + dropouts.last_ratings.disagree
  agree = given.agree + dropouts.last_ratings.agree
  total = given.total() + dropouts.last_ratings.total()
  if @decide(disagree, agree, total) != verdict { return :dropouts }
  if @decide(disagree, agree, total + dropouts.of_other_wordings) != verdict { return :reworded }
  none
}

// Agreement that has no flag would stand whatever those who last rated another wording made of
// this one. So rewording a statement can't hide its dissenters.
pub proof fn rewording_hides_nobody(
  criteria: Criteria,
  given: Tally,
  dropouts: Dropouts,
  theirs: Tally,
) {
  require theirs.total() <= dropouts.of_other_wordings
  require criteria.verdict(given) != :open and criteria.flag_kind(given, dropouts) is none
  claim criteria.verdict(given) == by_the_rule(
    criteria,
    given.disagree + dropouts.last_ratings.disagree + theirs.disagree,
    given.unsure + dropouts.last_ratings.unsure + theirs.unsure,
    given.agree + dropouts.last_ratings.agree + theirs.agree,
  )
}

// The verdict of a panel whose groups reached these. With none to go by, it's open.
pub fn joint_verdict(verdicts: [Verdict]) -> Verdict {
  claim (result is :accepted) == (verdicts.size > 0 and every it in verdicts { it is :accepted })
  claim (result is :rejected) == (verdicts.size > 0 and every it in verdicts { it is :rejected })

  first = verdicts.first() else return :open
  if verdicts.all(verdict => verdict == first) { first } else { :open }
}

// The kind of flag on an agreement whose groups raise these.
pub fn joint_flag_kind(kinds: [FlagKind?]) -> FlagKind? {
  if kinds.has(some(:dropouts)) { return :dropouts }
  if kinds.has(some(:reworded)) { :reworded } else { none }
}

// A share as text. It's rounded down, so that one which misses the threshold never seems to meet
// it.
pub fn percent(count: Int, total: Int) -> Text {
  tenths = if total > 0 { count * 1_000 / total } else { 0 }
  if tenths % 10 == 0 { "{tenths / 10}%" } else { "{tenths / 10}.{tenths % 10}%" }
}
