// The heading of a screen that shows one day, with the buttons that choose another.
import icons { Icon }
import time { Date }
import ../../share/store_time { day_title }

pub view DayHeading(title: Str, day: Date, today: Date, on.pick: Date?, children: view()) {
  <header>
    <hgroup>
      <h1>{title}</h1>
      <p>{day_title(day)}</p>
    </hgroup>
    <div class="row day-picker">
      <button class="icon" aria-label="Day before" on.click={on.pick(day.plus_days(-1))}>
        <Icon name={icons.chevron_left}/>
      </button>
      <input type="date" aria-label="Day" value={day} on.change={on.pick(value)}/>
      <button class="icon" aria-label="Day after" on.click={on.pick(day.plus_days(1))}>
        <Icon name={icons.chevron_right}/>
      </button>
      <button disabled={day == today} on.click={on.pick(none)}>"Today"</button>
      children()
    </div>
  </header>
}
