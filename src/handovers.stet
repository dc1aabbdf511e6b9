// Who is with Dad just before a shift, and just after it.
import json { Json }
import sql { Row }
import zone { Zone }
import server/db { Tx }
import ./access { Sources }
import ./hours { Hours, Span }
import ./pattern { Pattern }
import ./records { Stay }
import ./timed_rows { has_minute_in }

pub type Kind = day_center | sibling | helper
pub Kind is Json, Row

// An entry in a handover. The day center has no name.
pub data Companion { kind: Kind, name: Text? }
pub Companion is Json { writes_null = true }

data Member is Row { id: Int, role: Kind, name: Text }

// What's recorded of who is with Dad in `window`. `members` are in the order that they're listed,
// and `stays` has their visits and confirmed shifts.
pub type Nearby {
  pub readonly local: Zone,
  window: Span,
  day_center: List<Pattern>,
  members: List<Member>,
  stays: List<Stay>,
}

// Loads the records for the handovers of any shifts that lie within `period`.
pub fn load(edit tx: Tx, sources: Sources, take local: Zone, period: Span) -> Nearby {
  window = Span { start: period.start - 1, end: period.end + 1 }
  Nearby {
    local,
    window,
    day_center: tx.all<Pattern>("select * from {sources.day_center}"),
    members: tx.all<Member>("select * from {sources.members} order by role = 'helper', id"),
    stays: tx.all<Stay>("""
      select sibling_id as member_id, starts_at, ends_at from {sources.visits}
      where {has_minute_in(window)}
      union all
      select helper_id, starts_at, ends_at from {sources.shifts}
      where is_confirmed and {has_minute_in(window)}
      """),
  }
}

data Carer { member: Member, hours: Hours }

// The same records as hours, so that a page's minutes can each be looked up quickly.
pub type Roster { day_center: Hours, carers: List<Carer> }

spec fn Nearby.has_stay(self, member: Member, minute: Int) -> Bool {
  any stay in @stays { stay.member_id == member.id and stay.has(minute) }
}

pub fn Nearby.roster(self) -> Roster {
  // Each member keeps their place, and has the hours of just their own visits or shifts.
  claim result.carers.size == @members.size
  claim every at, member in @members {
    result.carers[at].member == member and every minute: Int {
      result.carers[at].hours.has(minute) == @has_stay(member, minute)
    }
  }

  var open = List<Span>()
  for pattern in @day_center { pattern.add_spans(edit open, @local, @window) }

  var carers = List<Carer>()
  for member in @members { carers.push(Carer { member, hours: @hours_of(member) }) }

  Roster { day_center: Hours.of(open), carers }
}

fn Nearby.hours_of(self, member: Member) -> Hours {
  claim every minute: Int { result.has(minute) == @has_stay(member, minute) }

  Hours.of(@stays.filter(stay => stay.member_id == member.id).map(stay => stay.span()))
}

// Whether `listed` is the day center if it's open, and then each of the others who is there.
pub spec fn Roster.is_listed(self, listed: [Companion], minute: Int, own_helper_id: Int) -> Bool {
  center: [Companion] = if @day_center.has(minute) {
    [Companion { kind: :day_center, name: none }]
  } else {
    []
  }

  there = @carers.filter(carer => carer.member.id != own_helper_id and carer.hours.has(minute))
  listed
    == center + there.map(carer => Companion { kind: carer.member.role, name: carer.member.name })
}

// Lists who is with Dad in `minute`, apart from the shift's own helper.
pub fn Roster.companions(self, minute: Int, own_helper_id: Int) -> List<Companion> {
  claim @is_listed(result, minute, own_helper_id)

  var listed = List<Companion>()
  if @day_center.contains(minute) { listed.push(Companion { kind: :day_center, name: none }) }
  for carer in @carers {
    if carer.member.id != own_helper_id and carer.hours.contains(minute) {
      listed.push(Companion { kind: carer.member.role, name: carer.member.name })
    }
  }

  listed
}

// A helper is never told to expect somebody who isn't recorded as being there, or to wait for
// herself.
pub proof fn names_nobody_absent(nearby: Nearby, minute: Int, own_helper_id: Int) {
  claim if nearby.roster() returns roster {
    every named in roster.companions(minute, own_helper_id) {
      if named.name is some(name) {
        any member in nearby.members {
          member.name == name
            and member.role == named.kind
            and member.id != own_helper_id
            and nearby.has_stay(member, minute)
        }
      } else {
        named.kind == :day_center and roster.day_center.has(minute)
      }
    }
  }
}
