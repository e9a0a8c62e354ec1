// The retention period, and the routes by which administrators see and set it.
import json { Json }
import time { Date }
import server/http { Request, Response }
import server/verbs { Verbs }
import ./access { Admin }
import ./protection
import ./queries
import ./state { Years, database }

pub fn add_routes(edit router: http.Router<Text>) {
  router.read("GET /retention", show)
  router.write("PUT /retention", set)
}

// With no period, a statement is neither retained nor expired.
pub type Standing = no_period | retained | expired

pub fn standing(period: Years?, date: Date, now: Moment) -> Standing {
  claim (result is :retained) == protection.is_retained(period, date, now)
  claim (result is :expired) == protection.is_expired(period, date, now)

  years = period else return :no_period
  last_day = date.plus_months(12 * years) else return :retained  // That's after the year 9999.
  if time.date(now) <= last_day { :retained } else { :expired }
}

data PeriodView { years: Years? }
PeriodView is Json { writes_null = true }

fn show(_: Admin, request: Request) -> PeriodView {
  database.read(request, state => PeriodView { years: state.retention })
}

data NewPeriod is Json { years: Years }

fn set(admin: Admin, request: Request, period: NewPeriod) -> Response {
  queries.require_only(request, [])
  database.write(request, admin, (state, tx) => {
    earlier = state.retention.map(years => "{years}") else "none"
    state.retention = period.years
    tx.log_after_commit("set retention years {period.years} was {earlier} caller {admin.id}")
    http.json_of(200, PeriodView { years: period.years })
  })
}
