// Why an exclusion that excludes no heading changes nothing. Only the survey reads the exclusions,
// and it comes out the same.

part of proved

proof fn surveys_are_alike(fields: [Field], others: [Field], headings: [Text], rows: [List<Text>]) {
  require differ_by_idle_exclusions(fields, others, headings)
  claim if scoring.survey(fields, headings, rows) returns ours
      and scoring.survey(others, headings, rows) returns theirs {
    ours == theirs
  }
}
