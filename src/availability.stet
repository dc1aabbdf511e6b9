// When a sibling could come: the hours of her schedules, apart from those that she has declined.
import ./hours { Hours, Span, includes }

// She counts as having `declined` a minute only if her schedules have it.
pub type Status = free | declined | away

pub type Availability { scheduled: Hours, declined: Hours }
  claim @scheduled.is_joined() and @declined.is_joined()

pub fn Availability.of(scheduled: [Span], declined: [Span]) -> Availability {
  claim every minute: Int {
    result.has(minute) == (includes(scheduled, minute) and not includes(declined, minute))
  }

  claim every minute: Int {
    (result.status(minute) == :declined)
      == (includes(scheduled, minute) and includes(declined, minute))
  }

  Availability { scheduled: Hours.of(scheduled), declined: Hours.of(declined) }
}

pub spec fn Availability.status(self, minute: Int) -> Status {
  if not @scheduled.has(minute) { :away } else if @declined.has(minute) { :declined } else { :free }
}

pub spec fn Availability.has(self, minute: Int) -> Bool { @status(minute) == :free }

pub spec fn Availability.changes_at(self, minute: Int) -> Bool {
  @status(minute - 1) != @status(minute)
}

// Returns her status in the first minute of `span`, and shortens it to end where that changes.
fn Availability.trim(self, edit span: Span) -> Status {
  claim span.start == old span.start and span.end <= old span.end
  claim every minute in span.start..span.end { @status(minute) == result }
  claim span.end == old span.end or @changes_at(span.end)

  if not @scheduled.trim(edit span) { return :away }
  if @declined.trim(edit span) { :declined } else { :free }
}

// Like `Availability.trim`, for all the siblings at once.
pub fn trim_by_each(siblings: [Availability], edit span: Span) -> List<Status> {
  claim span.start == old span.start and span.end <= old span.end and result.size == siblings.size
  claim every minute in span.start..span.end {
    every i in 0..siblings.size { siblings[i].status(minute) == result[i] }
  }

  claim span.end == old span.end or any sibling in siblings { sibling.changes_at(span.end) }

  var statuses = List<Status>()
  for sibling in siblings { statuses.push(sibling.trim(edit span)) }

  statuses
}
