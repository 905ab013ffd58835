// Decides how much of a request's offer of stack the planner may use, and for what.

import ../machine { Kind, Machine }
import ./mover { least_equivalent_offer }

pub data Budget {
  // What the draft may use for cycles and loans.
  for_draft: Size = 0,

  // How much more may be used to get at the parts of whole registers. A byte-addressed machine has
  // no use for any.
  for_staging: Size = 0,

  // Whether it's for whole registers, and has all that both uses could need. The job can then only
  // fail for want of a register, so trying it with less scratch space would be no use.
  is_ample: Bool = false,
}

pub fn Budget.new(machine: Machine, offer: Size, widens: Bool) -> Budget {
  usable = leaving_room_for_padding(machine, offer)
  if machine.kind == :byte_addressed and not widens { return Budget { for_draft: usable } }

  // Each use needs room for two registers at most, and the draft is served first.
  share = 2 * machine.widest()
  for_draft = min(usable, share)
  if machine.kind == :byte_addressed { return Budget { for_draft } }
  Budget { for_draft, for_staging: min(usable - for_draft, share), is_ample: usable >= 2 * share }
}

pub spec fn Budget.total(self) -> Int { @for_draft + @for_staging }

// The most stack that code of this kind may take. A draft is byte-addressed on any machine.
pub fn Budget.limit_for(self, kind: Kind) -> Int {
  if kind == :whole_register { @for_draft + @for_staging } else { @for_draft }
}

// The budget of the largest smaller offer that could get a plan where this one didn't. That has to
// change the draft, so it's less than the draft's share, and leaves nothing over for staging.
pub fn Budget.next_smaller(self, machine: Machine) -> Budget? {
  if @is_ample or @for_draft == 0 { return none }
  Budget { for_draft: leaving_room_for_padding(machine, least_equivalent_offer(@for_draft) - 1) }
}

// The scratch stack will be rounded up, and has to stay within the offer even then.
fn leaving_room_for_padding(machine: Machine, offer: Size) -> Size {
  offer - offer % machine.stack_alignment
}
