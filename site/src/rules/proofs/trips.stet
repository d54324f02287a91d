part of trips

// No two villages share an id, so picking attempts by it gives a village its own and no others.
pub proof fn each_village_has_its_own(all: [Attempt], plan: Plan, span: Span, village: Village) {
  require plan.has_distinct_villages() and plan.villages.has(village)
  require lists_each_visit(all.map(attempt => attempt.visit), plan.villages, span)
  require are_well_decided(all, plan.closures)
  claim are_attempts_at(
    village,
    all.filter(attempt => attempt.visit.village == village.id),
    plan,
    span,
  )

  prove every later in 0..all.size {
    every earlier in 0..later {
      if all[earlier].visit.village == all[later].visit.village {
        all[earlier].visit.comes_before(all[later].visit) and all[earlier].comes_before(all[later])
      }
    }
  }
}
