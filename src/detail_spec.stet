// What SPEC.md and NOTES.md say of a detail, for the claims in detail.stet. None of this runs. It
// mustn't call the code that it judges, or one slip would change both.
part of detail

spec fn is_vote_for(vote: Vote, reports: [Report], position: Int) -> Bool {
  report = reports.get(position) else return false
  vote.author == report.author_id
    and (if vote.is_withdrawn {
      vote.value == ""
    } else {
      match_key(report.value) returns _ and vote.value == match_key(report.value)
    })
    and vote.is_opening == report.is_opening
    and vote.is_struck == (report.strike is not none)
    and vote.is_withdrawn == was_taken_back_sealed(reports, position)
}

// It's a correction, and its author's next report says that it was still sealed then.
spec fn was_taken_back_sealed(reports: [Report], position: Int) -> Bool {
  report = reports.get(position) else return false
  not report.is_opening and any next in position + 1..reports.size {
    reports[next].author_id == report.author_id
      and reports[next].withdraws_last
      and every between in position + 1..next { reports[between].author_id != report.author_id }
  }
}

// ## The value

spec fn Detail.standing(self) -> Acceptance? { agreement.standing(@votes, @votes.size) }

pub spec fn Detail.value_by_rule(self) -> Text? { @reports[(try @standing()).first].value }

// Someone else gave the same value, before the first person had reported again.
spec fn bears_out(reports: [Report], first: Int, second: Int) -> Bool {
  0 <= first < second < reports.size
    and reports[second].strike is none
    and match_key(reports[second].value) == match_key(reports[first].value)
    and every later in first + 1..=second { reports[later].author_id != reports[first].author_id }
}

// ## The mark and the date

spec fn Detail.is_by(self, member_id: Str, position: Int) -> Bool {
  0 <= position < @reports.size and @reports[position].author_id == member_id
}

// A report counts if it's its author's latest, and isn't struck.
spec fn Detail.counts(self, position: Int) -> Bool {
  0 <= position < @reports.size
    and @reports[position].strike is none
    and every later in position + 1..@reports.size {
      not @is_by(@reports[position].author_id, later)
    }
}

spec fn Detail.backs(self, position: Int) -> Bool {
  @counts(position)
    and @standing() is some(current)
    and position >= current.first
    and @votes[position].value == @votes[current.first].value
}

// Any report that counts is a doubt about a blank.
pub spec fn Detail.doubts(self, position: Int) -> Bool {
  @counts(position)
    and (if @standing() is some(current) {
      position > current.second and @votes[position].value != @votes[current.first].value
    })
}

spec fn Detail.is_in_doubt(self) -> Bool {
  any position in 0..@reports.size { @doubts(position) }
}

spec fn Detail.has_two_backers(self) -> Bool {
  any i, one in @reports {
    any j, other in @reports { @backs(i) and @backs(j) and one.author_id != other.author_id }
  }
}

// The date is the newest backer's. If there's none left, it's when the value was accepted.
spec fn Detail.was_last_backed_at(self, at: Moment) -> Bool {
  current = @standing() else return false
  any position, report in @reports {
    report.at == at
      and (every later in position + 1..@reports.size { not @backs(later) })
      and (@backs(position)
        or (position == current.second and every earlier in 0..position { not @backs(earlier) }))
  }
}

// All that a visitor is told of a detail.
pub spec fn Detail.is_shown_as(self, shown: Accepted?) -> Bool {
  Accepted { value, backed_at, mark } = shown else return @value_by_rule() is none
  @value_by_rule() == value
    and @was_last_backed_at(backed_at)
    and (mark is :in_doubt) == @is_in_doubt()
    and (mark is :twice_checked) == (@has_two_backers() and not @is_in_doubt())
}

// ## Who is asked for a second check

spec fn Detail.is_doubted_by(self, member_id: Str) -> Bool {
  any own in 0..@reports.size { @is_by(member_id, own) and @doubts(own) }
}

// She backs the value, and no doubt is newer than her report.
spec fn Detail.is_answered_by(self, member_id: Str) -> Bool {
  any own in 0..@reports.size {
    @is_by(member_id, own)
      and @backs(own)
      and every later in own + 1..@reports.size { not @doubts(later) }
  }
}

pub spec fn Detail.should_ask(self, member_id: Str) -> Bool {
  needs_check = @is_in_doubt() or (@standing() is not none and not @has_two_backers())
  needs_check and not @is_doubted_by(member_id) and not @is_answered_by(member_id)
}

// ## Sealing

// Any member may read a report that got a value accepted, or that backed the value which stood when
// it was made. It isn't enough that its value was accepted at some other time.
pub spec fn Detail.is_open(self, position: Size) -> Bool {
  if was_taken_back_sealed(@reports, position) { return false }
  position < @reports.size and @reports[position].strike is none and any accepted in @acceptances {
    position == accepted.first
      or (accepted.second <= position
        and @votes[position].value == @votes[accepted.second].value
        and every other in @acceptances { not (accepted.second < other.second < position) })
  }
}

pub spec fn Detail.is_last_sealed(self, member_id: Str) -> Bool {
  any own in 0..@reports.size {
    @is_by(member_id, own)
      and not @is_open(own)
      and every later in own + 1..@reports.size { not @is_by(member_id, later) }
  }
}

// ## Striking

// The only difference is that one report has been struck, or restored.
pub spec fn Detail.is_toggled(self, before: Detail, position: Size) -> Bool {
  @reports.size == before.reports.size and every i, was in before.reports {
    now = @reports[i]
    now == Report { ..was, strike: now.strike }
      and ((now.strike is none) != (was.strike is none)) == (i == position)
  }
}
