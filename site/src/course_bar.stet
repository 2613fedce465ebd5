// The buttons that arrange the dinner. They act on the course that's on the plate.
import icons { Icon }
import ./dinner { max_times }
import ./double_press
import ./guest

pub view CourseBar() {
  live count = guest.dinner.courses.size
  live is_full = not guest.dinner.has_room_for(1)

  <div class="arranging">
    <div class="bar">
      <button class="small" disabled={@is_full} on.click={guest.add_course()}>"Add course"</button>
      <button class="small" disabled={@is_full} on.click={guest.copy_course()}>
        "Copy course"
      </button>
      <IconButton
        label="Move course earlier"
        disabled={guest.place == 0}
        on.click={guest.move_earlier()}
      >
        <Icon name={icons.arrow_left}/>
      </IconButton>
      <IconButton
        label="Move course later"
        disabled={guest.place == @count - 1}
        on.click={guest.move_later()}
      >
        <Icon name={icons.arrow_right}/>
      </IconButton>
      // The next course comes to the plate, where a double click's second half would remove it too.
      <IconButton
        label="Remove course"
        disabled={@count == 1}
        on.click={if not double_press.is_second_click(event) { guest.remove_course() }}
      >
        <Icon name={icons.trash_2}/>
      </IconButton>
    </div>
    <div class="bar">
      <label>
        "Times"
        <select value={guest.course.times} on.change={guest.set_times(value)}>
          for times in 1..=max_times { <option value={times}>{times}</option> }
        </select>
      </label>
      <div class="segmented" role="group" aria-label="What the harp plays">
        <button class="small" aria-pressed={not guest.is_solo} on.click={guest.set_solo(false)}>
          "Whole dinner"
        </button>
        <button class="small" aria-pressed={guest.is_solo} on.click={guest.set_solo(true)}>
          "This course"
        </button>
      </div>
    </div>
  </div>
}

view IconButton(label: Str, children: view(), ...button) {
  <button class="icon small" aria-label={label} data-tip={label} ...>children()</button>
}
