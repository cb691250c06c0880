// What SPEC.md and NOTES.md say of a detail, for the claims in detail.stet. None of this runs. It
// mustn't call the code that it judges, or one slip would change both.
part of detail

spec fn is_vote_for(vote: Vote, report: Report) -> Bool {
  vote.author == report.author_id
    and match_key(report.value) returns _
    and vote.value == match_key(report.value)
    and vote.is_opening == report.is_opening
    and vote.is_struck == (report.strike is not none)
}

// ## The value

spec fn Detail.standing(self) -> Acceptance? { agreement.standing(@votes, @votes.size) }

pub spec fn Detail.value_by_rule(self) -> Text? { @reports[(try @standing()).first].value }

// Someone else gave the same value, before the first person had reported again.
spec fn bears_out(reports: [Report], first: Int, second: Int) -> Bool {
  0 <= first < second < reports.size
    and reports[second].strike is none
    and match_key(reports[second].value) == match_key(reports[first].value)
    and every later in first + 1..=second { reports[later].author_id != reports[first].author_id }
}
