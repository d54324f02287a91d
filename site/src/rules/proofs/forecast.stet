part of forecast

// What holds of the list of all attempts holds of the reports, since each attempt in the year has
// one.
proof fn one_motorbike_is_shared(
  outlooks: [Outlook],
  all_attempts: [Attempt],
  plan: Plan,
  span: Span,
) {
  require outlooks.map(outlook => outlook.village) == plan.villages
  require every outlook in outlooks { outlook.has_reports_for(all_attempts, plan.year()) }
  require every outlook in outlooks { outlook.is_visited_only_by(all_attempts) }
  require trips.lists_each_visit(all_attempts.map(attempt => attempt.visit), plan.villages, span)
  require trips.are_well_decided(all_attempts, plan.closures)
  claim have_one_trip_a_day(outlooks)
  claim lose_the_motorbike_only_to_a_trip(outlooks)
  claim are_dosed_on_different_days(outlooks)

  // No two trips are made on one day.
  prove every attempt in all_attempts {
    every rival in all_attempts {
      if attempt.is_made_on(rival.visit.day) and rival.outcome == :made { rival == attempt }
    }
  }

  prove every attempt in all_attempts {
    any outlook in outlooks { outlook.village.id == attempt.visit.village }
  }

  prove every attempt in all_attempts {
    if plan.year().has(attempt.visit.day) and attempt.outcome == :made {
      have_trip_on(outlooks, attempt.visit.day)
    }
  }

  prove every attempt in all_attempts {
    if plan.year().has(attempt.visit.day) and attempt.outcome == :bike_taken {
      have_trip_on(outlooks, attempt.visit.day)
    }
  }
}

// Each visit in the year has an attempt, and each of those a report, in the same order.
proof fn reports_follow_the_attempts(
  reports: [Report],
  own: [Attempt],
  village: Village,
  plan: Plan,
) {
  spec in_year = own.filter(attempt => plan.year().has(attempt.visit.day))

  require trips.are_attempts_at(village, own, plan, plan.year())
  require reports.size == in_year.size
    and every at, report in reports { report.attempt() == in_year[at] }

  claim every report in reports {
    own.has(report.attempt()) and plan.year().has(report.visit.day)
  }

  claim every attempt in own {
    if plan.year().has(attempt.visit.day) {
      any report in reports { report.attempt() == attempt }
    }
  }

  claim every visit: VillageVisit {
    if is_visit_to(village, visit) and plan.year().has(visit.day) {
      any report in reports { report.visit == visit }
    }
  }

  claim every later in 0..reports.size {
    every earlier in 0..later { reports[earlier].visit.comes_before(reports[later].visit) }
  }
}
