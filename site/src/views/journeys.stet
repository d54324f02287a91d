// One village's whole year of children, each from birth to their last dose.
import ../rules/forecast { Outlook }
import ../rules/waits { Cause }
import ../state/shown
import ./bands
import ./calendar { Months }
import ./words

pub view Journeys(outlook: Outlook, day: Int) {
  live drawn = bands.for_year(outlook, shown.year)

  <figure class="journeys">
    <figcaption>
      <strong>"Each child's way through the course."</strong>
      " A row runs from birth to the last dose. Upright lines are doses, and plain green is a wait that the program requires."
    </figcaption>
    <Months/>
    <div class="plot">
      <svg
        viewBox="0 0 {shown.year.length()} {max(@drawn.children, 1)}"
        preserveAspectRatio="none"
        role="img"
        aria-label="The year of {words.children(@drawn.children)} in {outlook.village.name}"
      >
        <path class="courses" d={@drawn.courses}/>
        for cause in Cause.all {
          <path data-cause={cause.name} d={@drawn.waits[Int(cause)]}/>
        }
        <path class="doses" d={@drawn.doses}/>
        <path class="cursor" d="M{day - shown.year.first + 1} 0V{@drawn.children}"/>
      </svg>
    </div>
  </figure>
}
