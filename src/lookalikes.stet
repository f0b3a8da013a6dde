// Finds a study's statements and questions by how they read, which wordings.stet defines.
part of state

// How many of a study's statements read the same as `wording`.
pub fn State.count_alike(self, study_id: Str, wording: Str) -> Int {
  @statements.count_by(it => it.reading, (study_id, wordings.reading(wording)))
}

// The wordings in which a statement has been asked that read the same as `wording`, oldest first.
pub fn State.asked_alike(self, study_id: Str, statement_id: Str, wording: Str) -> List<Wording> {
  reading = wordings.reading(wording)
  @questions.all()
    .under((study_id, statement_id))
    .values()
    .filter(asked => wordings.reading(asked) == reading)
}

// The ids of the statements that have been asked in a wording that reads the same as this one.
pub fn State.asked_as(self, study_id: Str, wording: Str) -> List<Text> {
  @questions
    .all_with_key(it => it.reading, (study_id, wordings.reading(wording)))
    .keys()
    .map(key => key.1)
}
