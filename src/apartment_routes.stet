// The routes for registering apartments and looking at their meters.
import error
import json { Json }
import server/http { Request, Response, Staff }
import server/verbs { Verbs }
import ./dial { Dial, Digits, Reading }
import ./meter { Meter }
import ./rates { Usage }
import ./state { database, State }
import ./tower { Apartment, MeterId, Number, Utility }

pub fn add_routes(edit router: http.Router<Text>) {
  router.read("GET /apartments", list)
  router.write("PUT /apartments/:number", register)
  router.write("DELETE /apartments/:number", remove)
}

data MeterView { digits: Digits, reading: Reading, history: List<Usage> }
data ApartmentView is Json { number: Number, water: MeterView, heating: MeterView }
data ApartmentList is Json { apartments: List<ApartmentView> }

fn meter_view(meter: Meter) -> MeterView {
  MeterView { digits: meter.dial.digits, reading: meter.dial.reading, history: meter.history }
}

fn view(number: Number, apartment: Apartment) -> ApartmentView {
  ApartmentView {
    number,
    water: meter_view(apartment.water),
    heating: meter_view(apartment.heating),
  }
}

fn list(_: Staff<Text>, request: Request) -> ApartmentList {
  database.read(request, state => {
    ApartmentList { apartments: state.apartments.all().map(row => view(row.key(), row.value())) }
  })
}

type PastUsage = Int where 0 <= it <= 100_000_000
type PastMonths = List<PastUsage> where 1 <= it.size <= 12, "must have 1 to 12 months"

data NewMeter { digits: Digits, reading: Reading, history: PastMonths }
  where reading < dial.full_turn(digits), "the reading has more digits than the dial"

data NewApartment is Json { water: NewMeter, heating: NewMeter }

fn NewMeter.to_meter(self) -> Meter {
  Meter(Dial { digits: @digits, reading: @reading }, @history.map(usage => Usage(usage)))
}

// Until its first bill, an apartment can be registered again or removed, to mend a slip.
fn check_unbilled(state: State, number: Number) {
  if state.has_bills(number) {
    fail error.conflict("{number} has been billed", code: "billed")
  }
}

// The apartment's meters that would get other digits or another reading.
fn changed_dials(state: State, number: Number, apartment: Apartment) -> List<MeterId> {
  was = state.apartments.get(number) else return []
  Utility.all
    .filter(utility => was.meter(utility).dial != apartment.meter(utility).dial)
    .map(utility => MeterId { apartment: number, utility })
}

// An adjustment may not fit another dial, and only the manager can say what becomes of it.
fn check_unadjusted(state: State, id: MeterId) {
  if state.is_adjusted(id) {
    fail error.conflict(
      "{id.apartment}'s {id.utility} has an adjustment in the open round",
      code: "has_adjustment",
    )
  }
}

fn register(manager: Staff<Text>, request: Request, number: Number, new: NewApartment) -> Response {
  database.write(request, manager, (state, _) => {
    check_unbilled(state, number)
    if not state.apartments.has(number) and state.apartments.size() >= tower.max_apartments {
      fail error.conflict("a tower has at most {tower.max_apartments} apartments", code: "too_many")
    }

    apartment = Apartment { water: new.water.to_meter(), heating: new.heating.to_meter() }
    changed = changed_dials(state, number, apartment)
    for id in changed { check_unadjusted(state, id) }
    state.apartments.put(number, apartment)
    state.revise_for_meters(number, (round, id) => if changed.has(id) { round.lapse(id) })
    http.json_of(200, view(number, apartment))
  })
}

pub fn remove(manager: Staff<Text>, request: Request, number: Number) -> Response {
  database.write(request, manager, (state, _) => {
    if not state.apartments.has(number) { fail error.not_found() }
    check_unbilled(state, number)
    if state.residents.all().values().any(home => home.apartment == number) {
      fail error.conflict("{number} has residents", code: "has_residents")
    }

    state.apartments.remove(number)
    state.revise_for_meters(number, (round, id) => round.forget(id))
    http.empty(204)
  })
}
