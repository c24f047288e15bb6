// The latest news, in a strip above the picture.
import icons { Icon }
import ../desk
import ../rules/calendar { Time, stamp }
import ../rules/forecast { Recovery }
import ../rules/logbook { News, RefusedChange }
import ../rules/orders
import ../rules/outages
import ../words

pub view Bulletin() {
  live latest = desk.shift.log.last()?.at

  <div class="bulletin" role="status" class.fresh={@latest == desk.shift.now()}>
    if @latest is some(at) {
      <time>{stamp(at)}</time>
      <div>
        for i, entry in desk.shift.log.filter(entry => entry.at == at) key i {
          <Item news={entry.news}/>
        }
      </div>
    } else {
      <time>"Handover"</time>
      <p>
        "{desk.shift.scenario.blurb} "
        <span class="muted">"Adopt the plan or draw your own, and press Run."</span>
      </p>
    }
  </div>
}

pub view Item(news: News) {
  <p class="item" class.harm={is_bad(news)}>
    <Icon name={icon_for(news)}/><span>{tell(news)}</span>
  </p>
}

fn tell(news: News) -> Text {
  match news {
    :cold(front) =>
      "New forecast: {front.degrees} °C colder from {stamp(front.from)} to {stamp(front.until)}."
    :revised(buyer, day, was, total) => "{buyer.customer.label} order for {day.label} revised from {words.whole(was)} to {words.whole(total)}."
    :refused(refusal) => tell_refusal(refusal)
    :moved(move) => "{words.whole(move.tonnes)} moved to the next day. {move.from.label}’s border total is now {words.whole(move.from_total)}, and {move.to.label}’s is {words.whole(move.to_total)}."
    :tripped(station) => "{station.label} compressor has tripped."
    :work_ordered(station, recovery) => "{station.label}: {promise(recovery)}"
    :restored(station) => "{station.label} is back to full strength."
    :reserve_changed(was, tonnes) =>
      "Reserve changed from {words.whole(was)} to {words.whole(tonnes)}."
    :went_short(:homes) => "Homes are going short of gas."
    :went_short(customer) => "{customer.label} is getting less than it ordered."
    :day_closed(day, 0) => "{day.label}’s border total was met."
    :day_closed(day, kg) =>
      "{day.label}’s border total was missed by {words.whole(kg.ceil_div(1000))}."
  }
}

fn tell_refusal(refusal: RefusedChange) -> Text {
  RefusedChange { buyer, day, asked, refused, limit, was, total } = refusal
  change = "{words.whole(asked.abs())} {if asked > 0 { "more" } else { "less" }}"
  part = if refused == asked { "All" } else { words.whole(refused.abs()) }
  reason = match limit {
    :day_over => "the day is over"
    :meter => "a meter passes {orders.top_rate} t/h at most"
    :zero => "a total can’t be under 0 t"
    :delivered => "{words.whole(total)} has already been delivered"
    :hours_gone => "{words.whole(total)} was ordered for the hours gone"
  }

  outcome = if total == was { "stays at" } else { "went from {words.whole(was)} to" }
  "{buyer.customer.label} order for {day.label}: the buyer asked for {change}. {part} of it was refused, as {reason}. The total {outcome} {words.whole(total)}."
}

// What a station will be able to do, once its fix is ordered.
pub fn promise(recovery: Recovery) -> Text {
  stopped = "stopped until {when(recovery.restarts)}"
  if recovery.ends == recovery.restarts { return "{stopped}." }
  "{stopped}, then at most {outages.spare_load}% until {when(recovery.ends)}."
}

fn when(time: Time) -> Text {
  if time < calendar.shift_hours { stamp(time) } else { "the shift ends" }
}

fn is_bad(news: News) -> Bool {
  match news {
    :refused(_) | :tripped(_) | :went_short(_) => true
    :day_closed(_, kg) => kg > 0
    else => false
  }
}

fn icon_for(news: News) -> icons.Drawing {
  match news {
    :cold(_) => icons.snowflake
    :revised(_, _, _, _) | :refused(_) => icons.file_pen_line
    :moved(_) => icons.calendar_clock
    :tripped(_) | :went_short(_) => icons.triangle_alert
    :work_ordered(_, _) | :restored(_) => icons.wrench
    :reserve_changed(_, _) => icons.shield
    :day_closed(_, _) => icons.flag
  }
}
