// Who is with Dad at each minute.
import ./hours { Hours, Span }
import ./tally { Weight, Weights }

// `shifts` has only those that are confirmed, and `visits` has the hours of each sibling.
pub data Calendar { need: Hours, day_center: Hours, shifts: Hours, visits: List<Hours> }

// `siblings` has a 1 for each one who is there, and a 0 for the others.
pub type Cover = not_needed | day_center | siblings(Weights) | helper | nobody

pub spec fn Calendar.is_needed_at_home(self, minute: Int) -> Bool {
  @need.has(minute) and not @day_center.has(minute)
}

pub spec fn Calendar.has_visitor(self, minute: Int) -> Bool {
  any visits in @visits { visits.has(minute) }
}

pub spec fn Calendar.visitors(self, minute: Int) -> Weights {
  require @has_visitor(minute)

  @visits.map(visits => Weight(Int(visits.has(minute))))
}

pub spec fn Calendar.is_covered_by_siblings(self, minute: Int) -> Bool {
  @is_needed_at_home(minute) and @has_visitor(minute)
}

pub spec fn Calendar.is_covered_by_day_center(self, minute: Int) -> Bool {
  @need.has(minute) and @day_center.has(minute)
}

pub spec fn Calendar.is_covered_by_helper(self, minute: Int) -> Bool {
  @is_needed_at_home(minute) and not @has_visitor(minute) and @shifts.has(minute)
}

pub spec fn Calendar.is_gap(self, minute: Int) -> Bool {
  @is_needed_at_home(minute) and not @has_visitor(minute) and not @shifts.has(minute)
}

pub spec fn Calendar.has_cover(self, minute: Int, cover: Cover) -> Bool {
  match cover {
    :not_needed => not @need.has(minute)
    :day_center => @is_covered_by_day_center(minute)
    :siblings(present) => @is_covered_by_siblings(minute) and present == @visitors(minute)
    :helper => @is_covered_by_helper(minute)
    :nobody => @is_gap(minute)
  }
}

pub spec fn Calendar.has_edge(self, minute: Int) -> Bool {
  @need.has_edge(minute)
    or @day_center.has_edge(minute)
    or @shifts.has_edge(minute)
    or any visits in @visits { visits.has_edge(minute) }
}

// Returns who covers the first minute of `span`, and shortens it to a part in which that holds.
pub fn Calendar.trim(self, edit span: Span) -> Cover {
  claim span.start == old span.start and span.end <= old span.end
  claim every minute in span.start..span.end { @has_cover(minute, result) }
  claim span.end == old span.end or @has_edge(span.end)
  claim if result is :nobody {
    every minute in span.start + 1..span.end { not @has_edge(minute) }
  }

  if not @need.trim(edit span) { return :not_needed }
  if @day_center.trim(edit span) { return :day_center }

  present = hours.trim_by_each(@visits, edit span).map(is_there => Weight(Int(is_there)))

  // allow(slow-guard): a family has at most 12 siblings
  if present.sum() > 0 { return :siblings(present) }
  if @shifts.trim(edit span) { :helper } else { :nobody }
}
