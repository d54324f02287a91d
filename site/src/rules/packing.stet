// What goes in the cold box for a trip.
import ./plan { Vaccine }

pub data Pack { doses: Int = 0, vials: Int = 0 }

// Packs for every child who is due, since nobody knows beforehand who'll stay at home.
pub fn for_children(due: Size, vaccine: Vaccine) -> Pack {
  // No child who comes is turned away for want of a dose.
  claim result.doses >= due

  // It's the fewest whole vials that cover the children and the spare.
  spec hundredths_needed = due * (100 + vaccine.spare_percent)
  claim result.doses == result.vials * vaccine.vial_size
  claim result.doses * 100 >= hundredths_needed
  claim (result.doses - vaccine.vial_size) * 100 < hundredths_needed

  spare = (due * vaccine.spare_percent).ceil_div(100)
  vials = (due + spare).ceil_div(vaccine.vial_size)
  Pack { doses: vials * vaccine.vial_size, vials }
}
