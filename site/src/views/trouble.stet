// Lets the dispatcher try the console with news of their own.
import widgets/tabs
import ../desk
import ../rules/calendar { Day, day_of, shift_hours, stamp }
import ../rules/forecast { Buyer }
import ../rules/orders
import ../rules/route { Station }
import ../rules/weather { Chill, Front }
import ../words
import ./slider { Slider }

table Kind | label: Str {
  order    | "Order"
  cold     | "Cold snap"
  trip     | "Trip"
}

pub view Trouble() {
  var kind = Kind.order

  <section class="panel trouble" aria-label="Make trouble">
    <h2 class="eyebrow">"Make trouble"</h2>
    <tabs.Tabs
      id="trouble"
      aria-label="Kind of trouble"
      items={Kind.all}
      selected={@kind}
      on.select={@kind = value}
    >
      view label(tab) { {tab.label} }
    </tabs.Tabs>
    <tabs.Panel id="trouble">
      match @kind {
        :order => <OrderForm/>
        :cold => <ColdForm/>
        :trip => <TripButtons/>
      }
    </tabs.Panel>
  </section>
}

view OrderForm() {
  var buyer = Buyer.border
  var chosen_day = Day.monday
  var typed: Int? = none

  live now = desk.shift.now()
  live day = if @chosen_day.end() > @now { @chosen_day } else { day_of(@now) }
  live current = desk.shift.forecast.orders_of(@buyer).total(@day)
  live problem = problem_with(@typed, @current, desk.shift.order_limits(@buyer, @day))

  fn revise() {
    total = @typed else return
    if @problem is not none { return }
    desk.bring_about(:change(@buyer, @day, total - @current))
    @typed = none
  }

  <form on.submit={revise()}>
    <div class="pair">
      <label>
        "Buyer"
        <select value={edit @buyer}>
          for choice in Buyer.all {
            <option value={choice.name}>{choice.customer.label}</option>
          }
        </select>
      </label>
      <label>
        "Day"
        <select value={@day} on.change={@chosen_day = value}>
          for choice in Day.all {
            <option value={choice.name} disabled={choice.end() <= @now}>{choice.label}</option>
          }
        </select>
      </label>
    </div>
    <div class="pair">
      <label>
        "New total, in tonnes"
        <input inputmode="numeric" placeholder="{@current}" value={edit @typed}/>
      </label>
      <button disabled={@problem is not none}>"Revise the order"</button>
    </div>
    <p class="effect" class.harm={@problem is not none} aria-live="polite">
      {@problem else effect(@buyer, @day, @typed else @current)}
    </p>
  </form>
}

fn problem_with(typed: Int?, current: Int, limits: (Int, Int)) -> Text? {
  total = typed else return "The total must be a whole number of tonnes."
  (least, most) = limits
  if total == current { return "That’s already the total." }
  if total < least {
    return "It can’t be under {words.whole(least)}, as the hours gone can’t be changed."
  }

  if total > most {
    return "It can’t be over {words.whole(most)}, as a meter passes {orders.top_rate} t/h at most."
  }

  none
}

fn effect(buyer: Buyer, day: Day, total: Int) -> Text {
  elapsed = desk.shift.forecast.orders_of(buyer).elapsed(day, desk.shift.now())
  left = orders.hours_left(day, desk.shift.now())
  rest = "{words.whole(total - elapsed)} is spread over the {left.with_noun("hour")} left."
  if left == calendar.hours_per_day {
    rest
  } else {
    "{words.whole(elapsed)} stays with the hours gone. {rest}"
  }
}

const snap_hours = 12

view ColdForm() {
  var degrees: Chill = 8
  var notice = 6

  live from = min(desk.shift.now() + @notice, shift_hours - 1)
  live front = Front { from: @from, until: min(@from + snap_hours, shift_hours), degrees: @degrees }

  <form on.submit={desk.bring_about(:front(@front))}>
    <div class="pair" data-repeatable="">
      <label>
        "Degrees colder" <Slider level={@degrees} low={2} high={20} on.slide={@degrees = value}/>
      </label>
      <label>
        "Hours of notice" <Slider level={@notice} low={0} high={24} on.slide={@notice = value}/>
      </label>
    </div>
    <p class="effect">"{@degrees} °C colder from {stamp(@front.from)} to {stamp(@front.until)}."</p>
    <button>"Send the forecast"</button>
  </form>
}

view TripButtons() {
  <div class="stations">
    for station in Station.all {
      <button
        disabled={desk.shift.forecast.top_load(station, desk.shift.now()) == 0}
        on.click={desk.bring_about(:trip(station))}
      >
        "Trip {station.label}"
      </button>
    }
  </div>
  <p class="effect">"Ashby matters most, since all the gas comes in through it."</p>
}
