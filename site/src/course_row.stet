// The dinner's courses, in a row. Choosing one puts it on the plate.
import widgets/tabs
import ./dinner { Course }
import ./guest
import ./miniature { Miniature }
import ./player

pub view CourseRow() {
  <tabs.Tabs
    id="courses"
    aria-label="Courses"
    items={guest.dinner.ids()}
    selected={guest.chosen}
    on.select={guest.choose(value)}
  >
    view label(id) {
      at = guest.dinner.find(id) else return
      <Tile number={at + 1} course={guest.dinner.courses[at]}/>
    }
  </tabs.Tabs>
}

// On a phone the row is out of view, below both napkins, so this stands beside them.
pub view PlaceCard() {
  <p id="place-card">"Course " <b>{guest.place + 1}</b> " of {guest.dinner.courses.size}"</p>
}

view Tile(number: Int, course: Course) {
  live column: Int? = if player.sounding is some(beat) and beat.course == course.id {
    beat.column
  } else {
    none
  }

  <span class="tile">
    <span class="sr-only">"Course {number}, played {course.times.with_noun("time", "times")}"</span>
    <b aria-hidden="true">{number}</b>
    <small aria-hidden="true">"×{course.times}"</small>
    <span class="picture" class.sounding={@column is not none}>
      <Miniature napkin={course.tune.napkin}/>
      if @column is some(x) {
        <span class="needle" data-beat={x + 1} style.translate="{100 * (x + 1)}%"></span>
      }
    </span>
  </span>
}
