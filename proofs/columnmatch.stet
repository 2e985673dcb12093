// Why the solver's answer, which is about gains, gives a matching that keeps the rules.

part of columnmatch

spec fn lists_contenders(
  candidates: [Candidate],
  contenders: [Contender],
  scores: [Score],
) -> Bool {
  every candidate in candidates {
    0 <= candidate.column < scores.size
      and candidate.score == scores[candidate.column]
      and any each in contenders {
        each.choice == candidate.column and each.shortfall == candidate.shortfall
      }
  }
}
