part of forecast

// What holds of the list of all trips holds of the stops, since each trip in the year has one.
proof fn one_motorbike_is_shared(outlooks: [Outlook], all_trips: [Trip], plan: Plan, span: Span) {
  require outlooks.map(outlook => outlook.village) == plan.villages
  require every outlook in outlooks { outlook.has_stops_for(all_trips, plan.year()) }
  require every outlook in outlooks { outlook.is_visited_only_by(all_trips) }
  require trips.lists_each_visit(all_trips.map(trip => trip.visit), plan.villages, span)
  require trips.are_well_decided(all_trips, plan.closures)
  claim have_one_trip_a_day(outlooks)
  claim lose_the_motorbike_only_to_a_trip(outlooks)
  claim are_dosed_on_different_days(outlooks)

  // No two trips are made on one day.
  prove every trip in all_trips {
    every rival in all_trips {
      if trip.is_made_on(rival.visit.day) and rival.outcome == :made { rival == trip }
    }
  }

  prove every trip in all_trips {
    any outlook in outlooks { outlook.village.id == trip.visit.village }
  }

  prove every trip in all_trips {
    if plan.year().has(trip.visit.day) and trip.outcome == :made {
      have_trip_on(outlooks, trip.visit.day)
    }
  }

  prove every trip in all_trips {
    if plan.year().has(trip.visit.day) and trip.outcome == :bike_taken {
      have_trip_on(outlooks, trip.visit.day)
    }
  }
}

// Each visit has a trip, and each trip a stop.
proof fn each_visit_has_a_stop(outlook: Outlook, own_trips: [Trip], plan: Plan, year: Span) {
  require trips.are_trips_to(outlook.village, own_trips, plan, year)
  require outlook.has_stops_for(own_trips, year)
  claim outlook.has_each_visit_in(year)
}
