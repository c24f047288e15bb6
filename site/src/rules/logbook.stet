// The news that a shift's log can hold.
import ./calendar { Day, Hour, Time, day_of, shift_hours }
import ./forecast { Buyer, Forecast, Recovery }
import ./reserves { Reserve }
import ./route { Customer, Station }
import ./run { Run }
import ./shortfalls { missed }
import ./weather { Front }

// Tonnes that have gone from one day's border total to the next's, and the two totals that leaves.
pub data Move { tonnes: Int, from: Day, to: Day, from_total: Int, to_total: Int }

// What stops an order from changing any further.
pub type Limit = day_over | meter | zero | delivered | hours_gone

// A buyer's change that didn't all fit. `asked` and `refused` are negative for a fall.
pub data RefusedChange {
  buyer: Buyer,
  day: Day,
  asked: Int,
  refused: Int,
  limit: Limit,
  was: Int,
  total: Int,
}

pub type News =
  | cold(Front)
  | revised(buyer: Buyer, day: Day, was: Int, total: Int)
  | refused(RefusedChange)
  | moved(Move)
  | tripped(Station)
  | work_ordered(Station, Recovery)
  | restored(Station)
  | reserve_changed(was: Reserve, tonnes: Reserve)
  | went_short(Customer)
  | day_closed(day: Day, short_kg: Int)

pub data Entry { at: Time, news: News }

// What there is to say about an hour that has just run.
pub fn news_of(run: Run, forecast: Forecast, hour: Hour) -> List<News> {
  claim every news in result { news is not :moved(_) and news is not :refused(_) }

  var news = List<News>()
  for customer in [Customer.homes, Customer.power] {
    was_short = hour > 0 and missed(run, forecast, customer, hour - 1) > 0
    if missed(run, forecast, customer, hour) > 0 and not was_short {
      news.push(:went_short(customer))
    }
  }

  day = day_of(hour)
  if hour + 1 == day.end() {
    news.push(:day_closed(day, missed(run, forecast, :border, hour)))
  }

  if hour + 1 == shift_hours { return news }
  for station in Station.all {
    is_whole = forecast.top_load(station, hour + 1) == 100
    if is_whole and forecast.top_load(station, hour) < 100 { news.push(:restored(station)) }
  }

  news
}
