import ./model
import ./plan { SparePercent, VialSize }
import ./samples { bcg, plan_of }

test "the spare is added, and then the vials are rounded up" {
  vaccine = plan_of([]).vaccines[0]
  expect for_children(0, vaccine) == Pack { doses: 0, vials: 0 }
  expect for_children(27, vaccine) == Pack { doses: 30, vials: 3 }
  expect for_children(28, vaccine) == Pack { doses: 40, vials: 4 }
  expect for_children(28, Vaccine { ..vaccine, vial_size: 1 }) == Pack { doses: 31, vials: 31 }
}

fn nearest(vial_size: VialSize, spare_percent: SparePercent) -> Vaccine {
  Vaccine { ..bcg, vial_size, spare_percent, rounds_to_nearest: true }
}

test "the nearest vial can be below or above, and exactly half a vial goes up" {
  expect for_children(27, nearest(20, 50)) == Pack { doses: 40, vials: 2 }
  expect for_children(55, nearest(10, 25)) == Pack { doses: 70, vials: 7 }
  expect for_children(84, nearest(10, 25)) == Pack { doses: 110, vials: 11 }
  expect for_children(10, nearest(5, 25)) == Pack { doses: 15, vials: 3 }
  expect for_children(0, nearest(20, 50)) == Pack { doses: 0, vials: 0 }
}

test "the spare isn't rounded to whole doses first" {
  // These come to 94.3, 94.71 and 12.6 doses.
  expect for_children(82, nearest(10, 15)).doses == 90
  expect for_children(77, nearest(10, 23)).doses == 90
  expect for_children(10, nearest(5, 26)).doses == 15
}

test "the nearest vial isn't taken if it would leave a child without a dose" {
  expect for_children(22, nearest(20, 10)) == Pack { doses: 40, vials: 2 }
  expect for_children(6, nearest(20, 10)) == Pack { doses: 20, vials: 1 }
  expect for_children(81, nearest(10, 0)) == Pack { doses: 90, vials: 9 }

  // All of the spare can go.
  expect for_children(20, nearest(20, 10)) == Pack { doses: 20, vials: 1 }
}

test "a pack is the model's, however it's rounded" (size: VialSize, spare: SparePercent) {
  vaccine = Vaccine { ..nearest(size, spare), rounds_to_nearest: each(true, false) }
  for due in 0..=200 {
    vials = model.vials_for(due, vaccine)
    expect for_children(due, vaccine) == Pack { doses: vials * size, vials }
  }
}
