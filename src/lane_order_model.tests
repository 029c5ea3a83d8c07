// Plays generated days against a model of the floor, in which time passes and the plan keeps
// changing. The model remembers where it put each load, and knows nothing of `blocks`.
import calls { Edit }
import random
import server/backend { fake_user }
import server/saved_state
import ../share/placement { Stay, Trolleys }
import ../share/store_time { wall_time }
import ./listing
import ./loads { LoadDetails }
import ./state { Truck, with_lanes }
import ./trucks

// Times are in half hours, so ties are common, and "30 min late" is one step.
data Booked { id: Text, customer: Text, lane: Text, trolleys: Trolleys, arrives: Int, leaves: Int }

data Model {
  now: Int = 0,
  loads: List<Booked> = [],      // In the order that they were entered.
  rolled_in: List<Booked> = [],  // Deepest first, each as it was when it went in.
}

// Those that come together go in with the last to leave first, and otherwise as they were entered.
// One that's entered afterwards goes where it would have if it had come with them.
fn Model.roll_in(edit self, until: Int) {
  entered = @loads.map(it => it.id)
  for load in @loads.filter(it => it.arrives <= until) {
    if @rolled_in.any(it => it.id == load.id) { continue }
    deeper = @rolled_in.count(it => {
      if it.arrives != load.arrives { return it.arrives < load.arrives }
      if it.leaves != load.leaves { return it.leaves > load.leaves }
      (entered.find(it.id) else never) < (entered.find(load.id) else never)
    })

    @rolled_in.insert(deeper, load)
  }
}

fn Model.save(edit self, load: Booked) {
  if @loads.find_where(it => it.id == load.id) is some(i) {
    @loads[i] = load
  } else {
    @loads.push(load)
  }

  @rolled_in.retain(it => it.id != load.id or (it.lane, it.arrives) == (load.lane, load.arrives))
  @roll_in(until: @now)
}

// The loads that stand between this one and the entrance when its truck comes, and aren't leaving.
fn Model.in_the_way(self, load: Booked) -> List<Booked> {
  var later = copy self
  later.roll_in(until: load.leaves - 1)
  order = later.rolled_in.map(it => it.id)
  in_front = order[(order.find(load.id) else never) + 1..]
  @loads.filter(it => {
    in_front.has(it.id) and it.lane == load.lane and it.arrives < load.leaves < it.leaves
  })
}

fn Model.count(self) -> Int {
  pulled = @loads.flat_map(load => @in_the_way(load).map(it => (load.leaves, it.id, it.trolleys)))
  Set.of(pulled).into_list().sum(it => it.2)
}

fn moment(half_hours: Int) -> Moment { Moment.epoch() + 30m * half_hours }

fn typed(load: Booked) -> LoadDetails {
  LoadDetails {
    customer: load.customer,
    trolleys: load.trolleys,
    arrives: wall_time(moment(load.arrives)),
    leaves: wall_time(moment(load.leaves)),
    lane_id: load.lane,
  }
}

// A new load, or a saved one with another departure, arrival or lane.
fn some_change(model: Model, edit rng: random.Rng) -> Booked {
  (lane, arrives) = (["a", "a", "b"][rng.below(3)], rng.below(3))
  leaves = max(arrives, model.now) + rng.between(1, 3)
  if model.loads.is_empty() or rng.chance(0.4) {
    customer = "Load {model.loads.size}"
    return Booked { id: "", customer, lane, trolleys: rng.between(1, 2), arrives, leaves }
  }

  load = model.loads[rng.below(model.loads.size)]
  may_move = load.arrives >= model.now and rng.chance(0.3)
  if may_move {
    return Booked { ..load, lane, leaves: max(leaves, load.arrives + 1) }
  }

  if rng.chance(0.2) { return Booked { ..load, arrives, leaves } }
  Booked { ..load, leaves: max(leaves, load.arrives + 1) }
}

test "whatever changes, the figures go by the order in which the trolleys went in" (seed: u32) {
  var rng = random.new(seed), model = Model {}, db = with_lanes(["a", "b"], 60)
  ann = fake_user("ann")
  for step in 0..30 {
    if rng.chance(0.15) { model.now += 1 }
    model.roll_in(until: model.now)
    now = moment(model.now) + 1s * step
    var tx = saved_state.fake_tx("ann", now)
    before = copy db

    if not model.loads.is_empty() and rng.chance(0.25) {
      (load, count) = (copy model.loads[rng.below(model.loads.size)], model.count())
      truck = Truck { customer: load.customer, leaves: moment(load.leaves) }
      model.save(Booked { ..load, leaves: load.leaves + 1 })
      expect trucks.put_off(ann, edit db, edit tx, load.id, truck) == model.count() - count
    } else {
      var load = some_change(model, edit rng)
      stay = Stay { arrives: moment(load.arrives), leaves: moment(load.leaves) }
      offers = loads.offers(ann, db, now, load.id, load.trolleys, stay)
      if load.id.is_empty() {
        load.id = loads.add(edit db, edit tx, typed(load))
      } else {
        change = Edit.of(loads.details(ann, db, load.id), typed(load))
        _ = loads.update(edit db, edit tx, load.id, change)
      }

      model.save(load)
      var without = copy model
      without.loads.retain(it => it.id != load.id)
      expect offers.first_where(it => it.lane == load.lane)?.prospect.pulls.total()
        == model.count() - without.count()
    }

    saved_state.run_rules(before, db, edit tx)
    expect tx.broken_rule is none
    expect listing.upcoming(ann, db, now).loads.map(it => (it.load.id, it.trapped_behind)).sorted()
      == model.loads.map(it => (it.id, model.in_the_way(it).sum(front => front.trolleys))).sorted()
  }
}
