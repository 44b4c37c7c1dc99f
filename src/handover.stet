// Hands the saved rounds of each driver who has gone to one who could take them over whole. Full
// rounds seldom go back together if their customers are booked one at a time.
import graph
import parallel
import ./calendar { cycle_days }
import ./company { Company, CustomerId, DriverId }
import ./draft { Draft }
import ./pinning { book_as_saved }
import ./timetable { work_seconds }

// The returning customers of a driver who has gone.
data Vacancy { driver_key: Text, customers: List<CustomerId> }

// How many of them are in rounds that all fit a driver's hours, and that driver's seconds of work.
data Fit { customers: Int, seconds: Int }

// The draft of those who stay put, with the vacancies filled by drivers who have nobody. A saved
// plan doesn't give homes or hours, so this can't tell who replaced whom. But if there's any way to
// hand over every round, it finds one. Returns none if there's nothing to hand over, or nobody
// idle.
pub fn handed_over(pinned: Draft) -> Draft? {
  company = pinned.company
  vacancies = vacancies_in(company)
  idle = company.driver_ids().filter(id => pinned.is_idle(id))
  if vacancies.is_empty() or idle.is_empty() { return none }

  fits = parallel.filled_by(vacancies.size * idle.size, at => {
    fit_of(company, vacancies[at / idle.size], idle[at % idle.size])
  })

  var draft = copy pinned
  costs = costs_of(fits, vacancies.size)
  for row, column in graph.min_cost_assignment(vacancies.size, idle.size, costs) {
    driver = idle[column else continue]
    for id in vacancies[row].customers { _ = book_as_saved(edit draft, id, driver) }
  }

  draft
}

fn vacancies_in(company: Company) -> List<Vacancy> {
  var by_driver = Map<Text, List<CustomerId>>()
  for id in 0..company.customers.size {
    if company.saved_customer(id) is some(saved) and saved.driver.id is none {
      by_driver.get_or_insert(saved.driver.key, []).push(id)
    }
  }

  by_driver.map((driver_key, customers) => Vacancy { driver_key, customers })
}

fn fit_of(company: Company, vacancy: Vacancy, driver: DriverId) -> Fit {
  person = company.drivers[driver]
  var has_time = [false; cycle_days], total = 0
  for day in 0..cycle_days {
    seconds = work_seconds(company, person.home, company.saved_round(vacancy.driver_key, day))
    has_time[day] =
      person.shift_on(day) is some(shift) and seconds <= person.max_work_seconds(shift)
    total += seconds
  }

  customers = vacancy.customers.count(id => {
    saved = company.saved_customer(id) else panic("they're returning")
    company.customers[id].accepts(driver) and saved.days.all(day => has_time[day])
  })

  Fit { customers, seconds: total }
}

// The seconds are scaled so that those of all the vacancies together cost less than one customer.
fn costs_of(fits: [Fit], vacancy_count: Int) -> List<u32> {
  var most = Fit { customers: 0, seconds: 0 }
  for fit in fits {
    most.customers = max(most.customers, fit.customers)
    most.seconds = max(most.seconds, fit.seconds)
  }

  per_customer = Int(u32.max_value()) / (most.customers + 1)
  fits.map(fit => {
    share = i128(fit.seconds) * per_customer / (most.seconds * vacancy_count + 1)
    u32((most.customers - fit.customers) * per_customer + share)
  })
}
