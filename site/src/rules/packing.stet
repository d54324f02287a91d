// What goes in the cold box for a trip.
import ./plan { Vaccine }

pub data Pack { doses: Int = 0, vials: Int = 0 }

// Packs for every child who is due, since nobody knows beforehand who'll stay at home.
pub fn for_children(due: Size, vaccine: Vaccine) -> Pack {
  // No child who comes is turned away for want of a dose, however the vials are rounded.
  claim result.doses >= due

  // No vial is carried that the children and the spare have no use for.
  claim (result.doses - vaccine.vial_size) * 100 < due * (100 + vaccine.spare_percent)

  claim result.is_right_for(due, vaccine)

  // Doses are counted in hundredths, so that the spare isn't rounded.
  wanted = due * (100 + vaccine.spare_percent)
  vial = vaccine.vial_size * 100
  vials = if vaccine.rounds_to_nearest {
    max((wanted + vial / 2) / vial, due.ceil_div(vaccine.vial_size))
  } else {
    wanted.ceil_div(vial)
  }

  Pack { doses: vials * vaccine.vial_size, vials }
}

// It's the fewest whole vials that cover the children and the spare. For a vaccine that rounds to
// the nearest, it's the fewest that cover the children and are short of the spare by under half a
// vial.
pub spec fn Pack.is_right_for(self, children: Int, vaccine: Vaccine) -> Bool {
  @doses == @vials * vaccine.vial_size
    and are_enough(@doses, children, vaccine)
    and not are_enough(@doses - vaccine.vial_size, children, vaccine)
}

spec fn are_enough(doses: Int, children: Int, vaccine: Vaccine) -> Bool {
  hundredths_short = children * (100 + vaccine.spare_percent) - doses * 100
  if vaccine.rounds_to_nearest {
    doses >= children and hundredths_short < vaccine.vial_size * 50
  } else {
    hundredths_short <= 0
  }
}
