// The routes for registering apartments and looking at their meters.
import error
import json { Json }
import server/http { Request, Response, Staff }
import server/verbs { Verbs }
import ./dial { Dial, Digits, Reading }
import ./meter { Meter }
import ./rates { Usage }
import ./round { Adjustment }
import ./state { database }
import ./tower { Apartment, MeterId, Number, Utility }

pub fn add_routes(edit router: http.Router<Text>) {
  router.read("GET /apartments", list)
  router.write("PUT /apartments/:number", register)
}

data MeterView { digits: Digits, reading: Reading, history: List<Usage> }
data ApartmentView is Json { number: Number, water: MeterView, heating: MeterView }
data ApartmentList is Json { apartments: List<ApartmentView> }

fn meter_view(meter: Meter) -> MeterView {
  MeterView { digits: meter.dial.digits, reading: meter.dial.reading, history: meter.history }
}

fn view(number: Number, apartment: Apartment) -> ApartmentView {
  ApartmentView {
    number,
    water: meter_view(apartment.water),
    heating: meter_view(apartment.heating),
  }
}

fn list(_: Staff<Text>, request: Request) -> ApartmentList {
  database.read(request, state => {
    ApartmentList { apartments: state.apartments.all().map(row => view(row.key(), row.value())) }
  })
}

type PastUsage = Int where 0 <= it <= 100_000_000
type PastMonths = List<PastUsage> where 1 <= it.size <= 12, "must have 1 to 12 months"

data NewMeter { digits: Digits, reading: Reading, history: PastMonths }
  where reading < dial.full_turn(digits), "the reading has more digits than the dial"

data NewApartment is Json { water: NewMeter, heating: NewMeter }

fn NewMeter.to_meter(self) -> Meter {
  Meter(Dial { digits: @digits, reading: @reading }, @history.map(usage => Usage(usage)))
}

fn register(manager: Staff<Text>, request: Request, number: Number, new: NewApartment) -> Response {
  database.write(request, manager, (state, _) => {
    if state.has_bills(number) {
      fail error.conflict("{number} has been billed", code: "billed")
    }

    if not state.apartments.has(number) and state.apartments.size() >= tower.max_apartments {
      fail error.conflict("a tower has at most {tower.max_apartments} apartments", code: "too_many")
    }

    apartment = Apartment { water: new.water.to_meter(), heating: new.heating.to_meter() }
    state.apartments.put(number, apartment)
    state.revision += 1

    // Its adjustments and decisions were about the meters as they were registered before.
    for month in state.open_rounds.all().keys() {
      _ = state.open_rounds.update(month, round => {
        for utility in Utility.all {
          round.adjust(MeterId { apartment: number, utility }, Adjustment {})
        }
      })
    }

    http.json_of(200, view(number, apartment))
  })
}
