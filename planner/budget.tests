fn budget_for(kind: Kind, offer: Size, widens: Bool = false) -> Budget {
  Budget.new(Machine.new([8, 16], kind, stack_alignment: 4), offer, widens)
}

test "plain moves may use all of the offer that's aligned, and a widening two registers' worth" {
  expect budget_for(:byte_addressed, 103) == Budget { for_draft: 100 }
  expect budget_for(:byte_addressed, 103, widens: true) == Budget { for_draft: 32 }
}

test "for whole registers, staging gets what the draft leaves" {
  expect budget_for(:whole_register, 31) == Budget { for_draft: 28 }
  expect budget_for(:whole_register, 63) == Budget { for_draft: 32, for_staging: 28 }
  expect budget_for(:whole_register, each(64, 1000))
    == Budget { for_draft: 32, for_staging: 32, is_ample: true }
}

test "a smaller budget is the one that a smaller offer would get" {
  kind = each(Kind.all)
  widens = each(false, true)
  machine = Machine.new([8, 16], kind, stack_alignment: 1 << each(0..7))
  for offer in 0..200 {
    budget = Budget.new(machine, offer, widens)
    smaller = budget.next_smaller(machine) else {
      expect budget.is_ample or budget == Budget {}
      continue
    }

    expect smaller.for_draft < budget.for_draft
    expect smaller == Budget.new(machine, smaller.for_draft, widens)
  }
}
