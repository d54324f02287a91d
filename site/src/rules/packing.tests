import ./samples { plan_of }

test "the spare is added, and then the vials are rounded up" {
  vaccine = plan_of([]).vaccines[0]
  expect for_children(0, vaccine) == Pack { doses: 0, vials: 0 }
  expect for_children(27, vaccine) == Pack { doses: 30, vials: 3 }
  expect for_children(28, vaccine) == Pack { doses: 40, vials: 4 }
  expect for_children(28, Vaccine { ..vaccine, vial_size: 1 }) == Pack { doses: 31, vials: 31 }
}
