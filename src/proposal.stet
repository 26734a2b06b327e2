// What a draft asks a master to approve.
import ./amendment { Amendment }
import ./schedule { Schedule }

pub type Proposal = whole(Schedule) | amendment(Amendment)

pub spec fn Proposal.leads_to(self, was: Schedule, now: Schedule) -> Bool {
  match self {
    :whole(schedule) => now == schedule
    :amendment(amendment) => amendment.leads_to(was, now)
  }
}

// The schedule that an approval would leave in place of this one. The draft has to be up to date.
pub fn Proposal.applied_to(self, in_force: Schedule) -> Schedule {
  claim @leads_to(in_force, result)

  match self {
    :whole(schedule) => schedule
    :amendment(amendment) => amendment.applied_to(in_force)
  }
}
