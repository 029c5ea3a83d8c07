// Chooses the moment that the floor is drawn at. A bar above the slider marks each departure that's
// held up.
import ../../share/departures { Departure }
import ../../share/placement { Stay }
import ../../share/store_time { clock }
import ../../src/listing { ListedLoad }
import ./load_parts { trolleys }

pub fn minutes_between(earlier: Moment, later: Moment) -> Int { (later - earlier).ms() / 60_000 }

fn percent_along(span: Stay, moment: Moment) -> F64 {
  100.0 * F64((moment - span.arrives).ms()) / F64((span.leaves - span.arrives).ms())
}

// `on.slide` is given the minutes since midnight, and `on.show` the time of a departure.
pub view HourSlider(
  span: Stay,
  moment: Moment,
  is_now: Bool,
  departures: [Departure<ListedLoad>],
  on.slide: Int,
  on.show: Moment,
  on.now,
) {
  live minutes = minutes_between(span.arrives, span.leaves)
  live position = minutes_between(span.arrives, moment)
  live hold_ups = pulls_by_time(departures)
  live most = @hold_ups.values().max() else 1

  <div class="hours">
    <div class="readout">
      <output aria-label="Time shown">{clock(moment)}</output>
      <button class="small" aria-pressed={is_now} on.click={on.now()}>"Now"</button>
    </div>
    <div class="scale">
      <div class="bars">
        for at in @hold_ups.keys() {
          label = "{clock(at)}: {trolleys(@hold_ups[at])} to pull aside"
          <button
            class="plain"
            style.left="{percent_along(span, at)}%"
            style.height="{30 + 70 * @hold_ups[at] / @most}%"
            aria-label={label}
            data-tip={label}
            on.click={on.show(at)}
          ></button>
        }
      </div>
      <input
        type="range"
        aria-label="Time of day"
        aria-valuetext={clock(moment)}
        min="0"
        max={@minutes}
        step="5"
        value={@position}
        on.input={on.slide(value)}
      />
      <div class="ticks" aria-hidden="true">
        for tick in 0..@minutes by 180 {
          at = span.arrives + 1m * tick
          <span style.left="{percent_along(span, at)}%">{clock(at)}</span>
        }
      </div>
    </div>
  </div>
}

fn pulls_by_time(departures: [Departure<ListedLoad>]) -> Map<Moment, Int> {
  var pulls = Map<Moment, Int>()
  for departure in departures.filter(it => it.pulls > 0) {
    pulls.get_or_insert(departure.at, 0) += departure.pulls
  }

  pulls
}
