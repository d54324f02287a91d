// What the figures assume, for whoever has to decide how far to trust them.
import ../rules/waits { near_miss_days }
import ./words

pub view About() {
  <div class="about">
    <div>
      <h3>"Using the calendar"</h3>
      <ul>
        <li>
          "Each dot is a visit. The numbers are the days between trips, and the hills are the children who are overdue."
        </li>
        <li>
          "Drag a visit to move it. Drag along a road to close it, and drag a closure's ends to stretch it."
        </li>
        <li>"With a finger, set off sideways to drag, or up or down to scroll."</li>
        <li>
          "The arrow keys move a visit or a closure by a day, or by a week with Shift. Delete removes a closure, and Escape cancels a drag."
        </li>
        <li>
          "Visits before today are past. A remedy never changes a trip that was made, but you can move one by hand to correct the record."
        </li>
        <li>"The months in blue are the usual rainy season, and the small triangle is today."</li>
      </ul>
    </div>
    <div>
      <h3>"What the figures assume"</h3>
      <ul>
        <li>
          "Births are spread evenly through each month, and children have doses only at these visits."
        </li>
        <li>
          "The same visits were made before the year began, so it opens with children already partway. Earlier closures and clashes count too, and you can change the months to see them."
        </li>
        <li>
          "The motorbike makes one trip in a day. If two visits want it, the village higher in the list has it."
        </li>
        <li>
          "A delay is the days that children spend overdue in the year, divided by the year's births."
        </li>
        <li>
          "Each vaccine follows its own course, as though it had always been given. The delay figures, the hills and the children who are followed are the shown vaccine's, and all the rest covers them all."
        </li>
        <li>"{words.what_a_saving_counts} {words.what_a_sum_counts}"</li>
        <li>
          "A visit is too soon if it turns children away with up to {near_miss_days} days of a gap left, and they then wait over a week."
        </li>
      </ul>
    </div>
    <div>
      <h3>"Your plan"</h3>
      <ul>
        <li>
          "It holds estimates, and no record of any child. The ages and gaps have to come from your own program."
        </li>
        <li>
          "It's kept in this browser and sent nowhere. Save a copy to a file to keep it safe, or to take it to another device."
        </li>
      </ul>
    </div>
  </div>
}
