// The fields for an arrival or a departure. Together they edit one part of the form's draft, so the
// form never joins one person's day to another's time.
import editing { Draft }
import ../../share/store_time { TimeEntry, WallTime }
import ./layout { Field }

// `name` is that part's, and `saved` is none for a new load.
pub view TimeFields(verb: Str, name: Literal, edit draft: Draft<WallTime>, saved: WallTime?) {
  // The fields have vars of their own, since a page only puts typing back into a field that's tied.
  live drafted = TimeEntry.read(@draft.text())
  var day = @drafted.day
  var time = @drafted.time
  var is_second = @drafted.is_second
  live typed = TimeEntry { day: @day, time: @time, is_second: @is_second }
  var opened_with = saved

  task show_draft {
    restart on @drafted

    (@day, @time, @is_second) = (@drafted.day, @drafted.time, @drafted.is_second)
  }

  task enter_typing {
    restart on @typed

    if @typed != @drafted { editing.enter(edit @draft, @typed.text()) }
  }

  <div>
    <fieldset name={name} class="day-and-time">
      // Typing is put back field by field, so this key has it quoted if any of the time has
      // changed.
      <div key={@opened_with}>
        <Field label="{verb} on" type="date" value={edit @day} required/>
        <Field label="{verb} at" type="time" value={edit @time} required/>

        // This only appears for a time in the hour that the clocks repeat in October.
        if @draft.value()?.comes_twice() == true {
          <label class="repeated-hour">
            <input type="checkbox" checked={edit @is_second}/>
            "{verb} after the clocks have gone back"
          </label>
        }
      </div>

      // With this, the form's question about someone else's change says what their time is.
      <input hidden aria-label={verb} name={name} value={edit @draft}/>
    </fieldset>
  </div>
}
