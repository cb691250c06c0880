// Promises that compare two histories of one detail. Each is proved for all such histories.
part of detail

// A new report changes the value just when it matches another person's waiting correction, and the
// value is then that correction. So nobody undoes a change by changing her mind.
pub proof fn only_a_match_changes_it(before: Detail, after: Detail, report: Report) {
  require after.reports == before.reports + [report]
  require not report.is_opening and report.strike is none
  require report.withdraws_last == before.is_last_sealed(report.author_id)

  claim every position, earlier in before.reports {
    if before.is_seconded(position, report) { after.value() == earlier.value }
  }

  claim (after.value() != before.value())
    == any position in 0..before.reports.size { before.is_seconded(position, report) }

  size = before.reports.size
  prove every i in 0..size {
    after.votes[i] == before.votes[i]
      or (after.votes[i] == Vote { ..before.votes[i], value: "", is_withdrawn: true }
        and before.is_by(report.author_id, i)
        and not before.is_open(i))
  }

  prove is_vote_for(after.votes[size], after.reports, size)
  agreement.stands_without(before.votes, after.votes, size)
  agreement.is_not_replaced(before.votes, size)
  prove every i in 0..size {
    before.is_seconded(i, report) == agreement.agree(after.votes, before.standing(), i, size)
  }
}

spec fn Detail.is_seconded(self, position: Size, by_report: Report) -> Bool {
  @doubts(position)
    and @reports[position].author_id != by_report.author_id
    and match_key(@reports[position].value) == match_key(by_report.value)
}

// What a report says makes no difference to anyone else if it's struck or withdrawn, or if it's a
// correction that no other report matches. So it can't be worked out from a mark, a date, a history
// or a list.
pub proof fn sealed_words_change_nothing(one: Detail, other: Detail, sealed: Size, member_id: Str) {
  require one.is_void_or_alone(sealed) and other.is_void_or_alone(sealed)
  require one.reports.size == other.reports.size
  require every i, report in one.reports { i == sealed or other.reports[i] == report }
  require other.reports[sealed]
    == Report { ..one.reports[sealed], value: other.reports[sealed].value }

  claim one.accepted() == other.accepted()
  claim one.should_ask(member_id) == other.should_ask(member_id)
  claim every i in 0..one.reports.size { one.fate(i) == other.fate(i) }
  claim every i in 0..one.reports.size { one.effect(i) == other.effect(i) }

  size = one.reports.size
  prove every i in 0..size { i == sealed or one.votes[i] == other.votes[i] }
  agreement.stands_alike(one.votes, other.votes, size)
  prove one.acceptances == other.acceptances
  prove every it in one.acceptances { it.second != sealed }
  prove every i in 0..size { one.counts(i) == other.counts(i) }
  prove every i in 0..size {
    one.backs(i) == other.backs(i) and one.doubts(i) == other.doubts(i)
  }

  prove one.has_two_backers() == other.has_two_backers()
  prove one.is_in_doubt() == other.is_in_doubt()
  prove one.is_answered_by(member_id) == other.is_answered_by(member_id)
}

spec fn Detail.is_void_or_alone(self, position: Size) -> Bool {
  vote = @votes.get(position) else return false
  vote.is_struck
    or vote.is_withdrawn
    or (not vote.is_opening
      and every i, other in @votes { i == position or other.value != vote.value })
}

// Anyone is sent the date that a value was last backed up, so that's always an open report's.
pub proof fn is_dated_by_an_open_report(detail: Detail, shown: Accepted) {
  require detail.is_shown_as(shown)

  claim any position, report in detail.reports {
    detail.is_open(position) and report.at == shown.backed_at
  }
}

// A detail's reports leave no choice of what to show.
pub proof fn is_shown_one_way(one: Detail, other: Detail, shown: Accepted?, also_shown: Accepted?) {
  require one.reports == other.reports
  require one.is_shown_as(shown) and other.is_shown_as(also_shown)

  claim shown == also_shown
}

// Nor do they leave a choice of what's sealed.
pub proof fn is_sealed_one_way(one: Detail, other: Detail, member_id: Str) {
  require one.reports == other.reports

  claim one.is_last_sealed(member_id) == other.is_last_sealed(member_id)
}
