// Each manager's own thresholds. They apply when a report is read, and change nothing that's
// stored.
import json { Json }
import sql { Row }
import server/db { Tx }
import server/http
import server/verbs { Verbs }
import ./access { Employee, Manager }
import ./league { Average }
import ./reconstruction { Minutes }

pub fn add_routes(edit router: http.Router<Text>) {
  router.query("GET /thresholds", of)
  router.change("PUT /thresholds", replace_thresholds)
}

pub type StormThreshold = Average where it >= 0
pub type ShortThreshold = Minutes where it >= 0

pub data Thresholds is Row {
  storm_minutes_per_customer: StormThreshold? = none,
  ignore_up_to_minutes: ShortThreshold? = none,
}

pub Thresholds is Json { writes_null = true }

// A day is a storm day if its unplanned minutes per customer are over the threshold. The comparison
// is exact, and isn't made with the rounded average that's shown.
pub fn Thresholds.is_storm(self, customer_minutes: Minutes, customers: Size) -> Bool {
  claim result
    == (@storm_minutes_per_customer is some(most)
      and customer_minutes.units * 100 > most.units * customers)

  // Whatever the threshold, a day on which nobody lost power is never set aside.
  claim if customer_minutes == 0 { not result }

  most = @storm_minutes_per_customer else return false
  i128(customer_minutes.units) * 100 > i128(most.units) * customers
}

// Only a manager can save thresholds, so an engineer has none.
pub fn of(employee: Employee, edit tx: Tx) -> Thresholds {
  tx.one<Thresholds>("select * from {employee.own_thresholds()}") else Thresholds {}
}

fn replace_thresholds(manager: Manager, edit tx: Tx, new: Thresholds) -> Thresholds {
  _ = tx.insert_all(manager.own_thresholds(), [new], """
    (account_id) do update set storm_minutes_per_customer = excluded.storm_minutes_per_customer,
      ignore_up_to_minutes = excluded.ignore_up_to_minutes
    """)
  new
}
