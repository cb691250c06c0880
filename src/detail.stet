// One detail of one place, such as a bakery's phone number, and all that follows from its reports.
part detail_promises
part detail_spec

import ../share/listing { Accepted, Mark }
import ./agreement
import ./agreement { Acceptance, Vote }
import ./values { match_key }

// An opening report is one that a place was added with.
pub data Report {
  author_id: Text,
  value: Text,
  at: Moment,
  is_opening: Bool = false,
  strike: Strike? = none,

  // Whether its author's last report was still sealed when she made this one. That can't be worked
  // out later, since a strike or a restore may change which reports match.
  withdraws_last: Bool = false,

  is_taken_up: Bool = false,  // Its author was shown another's wording, and chose to use it.
}

pub type Reason = Text
  where not it.is_blank() and it.char_count() <= 200, "Give a reason, in up to 200 characters."

pub data Strike { keeper_id: Text, reason: Reason }

// What has become of a report.
pub type Fate =
  | backing   // It agrees with the accepted value.
  | waiting   // It says something else, and needs a second person.
  | replaced  // Its author has reported again.
  | outdated  // A value has been accepted since.
  | struck

// What a report did for a value. All but an unmatched one gave a value that was accepted.
pub type Effect = opened | proposed | changed | backed | unmatched

pub type Detail {
  pub readonly reports: List<Report>,  // oldest first
  votes: List<Vote>,
  acceptances: List<Acceptance>,
}
  claim @votes.size == @reports.size
  claim every i in 0..@votes.size { is_vote_for(@votes[i], @reports, i) }
  claim agreement.acceptances(@votes) returns _ and @acceptances == agreement.acceptances(@votes)

pub fn Detail.new(take reports: List<Report>) -> Detail {
  votes = List.filled_by(reports.size, position => as_vote(reports, position))
  Detail { acceptances: agreement.acceptances(votes), reports, votes }
}

fn as_vote(reports: [Report], position: Size) -> Vote {
  claim is_vote_for(result, reports, position)

  // One member can pile these up without end, and making a key is most of what a read costs.
  claim if result.is_withdrawn { match_key never called }

  (report, is_withdrawn) = (reports[position], was_withdrawn(reports, position))
  Vote {
    author: report.author_id,
    value: if is_withdrawn { "" } else { match_key(report.value) },
    is_opening: report.is_opening,
    is_struck: report.strike is not none,
    is_withdrawn,
  }
}

fn was_withdrawn(reports: [Report], position: Size) -> Bool {
  claim result == was_taken_back_sealed(reports, position)

  report = reports[position]
  if report.is_opening { return false }
  for later in position + 1..reports.size {
    if reports[later].author_id == report.author_id { return reports[later].withdraws_last }
  }

  false
}

// The accepted value, as the first of its two reporters wrote it.
pub fn Detail.value(self) -> Text? {
  claim result == @value_by_rule()

  // No value is shown on one person's word, unless the place was added with it, or on a word that
  // was taken back before anyone bore it out.
  claim if result is some(value) {
    any first, report in @reports {
      report.value == value
        and report.strike is none
        and (report.is_opening
          or any second in 0..@reports.size { bears_out(@reports, first, second) })
    }
  }

  @reports[(try @acceptances.last()).first].value
}

// The value that would be accepted if this report were struck, or restored if it's struck now.
pub fn Detail.value_if_toggled(self, position: Size) -> Text? {
  claim every after: Detail {
    if after.is_toggled(self, position) { result == after.value_by_rule() }
  }

  var votes = copy @votes
  votes[position].is_struck = not votes[position].is_struck
  prove every after: Detail {
    if after.is_toggled(self, position) { after.votes == votes }
  }

  @reports[(try agreement.acceptances(votes).last()).first].value
}

pub fn Detail.accepted(self) -> Accepted? {
  claim @is_shown_as(result)

  current = try @acceptances.last()
  backing = @positions_of(:backing)
  Accepted {
    value: try @value(),
    backed_at: @reports[backing.last() else current.second].at,
    mark: mark_for(backing.size, waiting: @positions_of(:waiting).size),
  }
}

table mark_for(backing: Int, waiting: Int) -> Mark {
  0..=1 | 0 => :unconfirmed
  _     | 0 => :twice_checked
  _     | _ => :in_doubt
}

pub fn Detail.fate(self, position: Size) -> Fate {
  claim (result is :struck) == (@reports[position].strike is not none)
  claim (result is :struck | :replaced) == not @counts(position)
  claim (result is :backing) == @backs(position)
  claim (result is :waiting) == @doubts(position)

  vote = @votes[position]
  if vote.is_struck { return :struck }
  if not agreement.counts(@votes, position, @votes.size) { return :replaced }

  current = @acceptances.last() else return :waiting
  if position >= current.first and vote.value == @votes[current.second].value { return :backing }
  if position > current.second { :waiting } else { :outdated }
}

pub fn Detail.effect(self, position: Size) -> Effect {
  // Others may read any report but an unmatched one, so this is what keeps a correction sealed.
  claim (result is not :unmatched) == @is_open(position)
  claim if @doubts(position) or @reports[position].strike is not none { result is :unmatched }

  // No strike or restore gets a correction accepted, or opens it, once it has been taken back.
  claim if was_taken_back_sealed(@reports, position) { result is :unmatched }

  vote = @votes[position]
  accepted = @acceptances.last_where(it => it.first <= position) else return :unmatched
  if position == accepted.second {
    return if vote.is_opening { :opened } else { :changed }
  }

  if position == accepted.first { return :proposed }

  standing = @acceptances.last_where(it => it.second < position) else return :unmatched
  if not vote.is_struck and not vote.is_withdrawn and vote.value == @votes[standing.second].value {
    :backed
  } else {
    :unmatched
  }
}

pub fn Detail.positions_of(self, fate: Fate) -> List<Size> {
  claim every position in result { position < @reports.size and @fate(position) == fate }
  claim every position in 0..@reports.size {
    if @fate(position) == fate { result.has(position) }
  }

  claim every j in 0..result.size {
    every i in 0..j { result[i] < result[j] }
  }

  var positions = List<Size>()
  for position in 0..@reports.size {
    if @fate(position) == fate { positions.push(position) }
  }

  positions
}

fn Detail.latest_by(self, member_id: Str) -> Size? {
  @reports.find_last_where(report => report.author_id == member_id)
}

// The report to save when a member says what she has found.
pub fn Detail.next_report(
  self,
  author_id: Str,
  value: Str,
  at: Moment,
  is_taken_up: Bool,
) -> Report {
  claim result
    == Report { author_id, value, at, withdraws_last: @is_last_sealed(author_id), is_taken_up }

  Report { author_id, value, at, withdraws_last: @would_withdraw(author_id), is_taken_up }
}

// Whether this member's next report would take back one that's sealed.
pub fn Detail.would_withdraw(self, author_id: Str) -> Bool {
  claim result == @is_last_sealed(author_id)

  @latest_by(author_id) is some(last) and @effect(last) is :unmatched
}

pub fn Detail.waiting_value_of(self, member_id: Str) -> Text? {
  claim if result is some(value) {
    any own, report in @reports {
      @is_by(member_id, own) and @doubts(own) and report.value == value
    }
  } else {
    not @is_doubted_by(member_id)
  }

  @reports[try @waiting_position_of(member_id)].value
}

pub fn Detail.waiting_position_of(self, member_id: Str) -> Size? {
  claim every own in 0..@reports.size {
    (result == own) == (@is_by(member_id, own) and @doubts(own))
  }

  position = try @latest_by(member_id)
  if @fate(position) is :waiting { position } else { none }
}

// Whether a report from this member would be a second check that the detail is waiting for.
pub fn Detail.needs_check_from(self, member_id: Str) -> Bool {
  claim result == @should_ask(member_id)

  // A newcomer is asked about just those values that aren't marked twice checked.
  claim if @accepted() is some(shown) and @reports.all(it => it.author_id != member_id) {
    result == (shown.mark is not :twice_checked)
  }

  own = @latest_by(member_id)
  own_fate = own.map(position => @fate(position))
  if own_fate == :waiting { return false }

  if @positions_of(:waiting).last() is some(newest_doubt) {
    has_answered = own_fate == :backing and own is some(position) and position > newest_doubt
    return not has_answered
  }

  own_fate != :backing and @accepted()?.mark == :unconfirmed
}
