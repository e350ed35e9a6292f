// Runs the largest tower through the built server, for what a simulation can't show: real sockets,
// files and speed. Every meter goes unread for two years, and then every reading is swapped. Every
// swap lapses, and is approved again. One meter's ten replacements are retracted from that far
// back. Then every household moves out. Each round is previewed before it's accepted.
import exec
import json { Json }
import settings
import web

const apartments = 2_000
const unread_months = 24
const utilities: [Str] = ["water", "heating"]

data Login is Json { name: Text, password: Text }
data Session is Json { token: Text }

// Starts the server, and waits until it says that it's ready.
fn start() -> exec.Child {
  program = settings.program("PROGRAM") else panic("PROGRAM isn't set")
  options = exec.Start {
    output: :pipe,
    overrides: exec.any_environment(),
    settings: [
      exec.EnvVar { name: "MANAGER_NAME", value: "manager" },
      exec.EnvVar { name: "MANAGER_PASSWORD", value: "a long password" },
    ],
  }

  :started(server) = exec.start(program, options) else panic("the server didn't start")
  if Exec.stream(server, :output)?.next() is none { panic("the server didn't start") }
  server
}

fn send(api: web.Client, method: Str, path: Url, body: Str = "") -> Text {
  began = Clock.monotonic()
  request = web.Request {
    method,
    body: if body == "" { :empty } else { :bytes("application/json", body) },
  }

  reply = api.request(path, request).text()
  if Clock.monotonic() - began > 100ms {
    Console.print("{method} {Str(path)}: {Clock.monotonic() - began}")
  }

  reply
}

fn int_at(reply: Str, name: Str) -> Int { json.parse(reply).at(name).int() }

fn count(reply: Str, name: Str) -> Int { json.parse(reply).at(name).items().count() }

// Floors are as wide as they can be, so that each apartment has the most neighbors.
fn number(index: Int) -> Int { (index / 98 + 1) * 100 + index % 98 + 1 }

fn first_reading(index: Int) -> Int {
  if index % 2 == 0 { 10_000_000 } else { 90_000_000 }
}

fn month(index: Int) -> Text { "{2000 + index / 12}-{(index % 12 + 1).zero_pad(2)}" }

// Returns a JSON list with a row for every meter, in which `name` has the apartment's `value`.
fn each_meter(name: Str, value: fn(Int) -> Text) -> Text {
  var rows = List<Text>()
  for i in 0..apartments {
    for utility in utilities {
      rows.push("\{\"apartment\":{number(i)},\"utility\":\"{utility}\",\"{name}\":{value(i)}}")
    }
  }

  "[{rows.join(",")}]"
}

fn set_up(api: web.Client) {
  tiers = List.filled_by(10, i => json.object().put("above", i * 100).put("price", 1 + i).finish())
  tariff = "\{\"base\":0,\"tiers\":[{tiers.join(",")}]}"
  _ = send(api, "PUT", "/rates/{month(0)}", "\{\"water\":{tariff},\"heating\":{tariff}}")
  for i in 0..apartments {
    meter = json.object()
      .put("digits", 8)
      .put("reading", first_reading(i))
      .put("history", List.filled(12, 15))
      .finish()
    _ = send(api, "PUT", "/apartments/{number(i)}", "\{\"water\":{meter},\"heating\":{meter}}")
  }

  one_more = `{"water":{"digits":3,"reading":0,"history":[0]},"heating":{"digits":3,"reading":0,"history":[0]}}`
  sent = api.send("/apartments/9901", web.Request {
    method: "PUT",
    body: :bytes("application/json", one_more),
  })

  if not (sent is :response(reply) and reply.status == 409) {
    panic("one apartment too many wasn't refused")
  }
}

// Accepts the round, whose preview has to bill each of its meters this much.
fn accept(api: web.Client, name: Str, review: Str, won: Int) {
  path: Url = "/rounds/{name}/accept"
  revision = int_at(review, "revision")
  preview = send(api, "POST", path, "\{\"revision\":{revision},\"preview\":true}")
  if count(preview, "bills") != apartments or int_at(preview, "total") != 2 * apartments * won {
    panic("a round's preview is wrong")
  }

  _ = send(api, "POST", path, "\{\"revision\":{revision}}")
}

// Approves a swap for every meter, and returns the review.
fn swap_all(api: web.Client, name: Str, review: Str) -> Text {
  swaps = each_meter(
    "decision",
    i => json.object().put("type", "swap").put("apartment", number(i ^ 1)).finish(),
  )
  decisions = "\{\"revision\":{int_at(review, "revision")},\"decisions\":{swaps}}"
  send(api, "POST", "/rounds/{name}/decisions", decisions)
}

// Uploads this reading for both of each apartment's meters, and returns the review.
fn upload_all(api: web.Client, name: Str, reading: fn(Int) -> Int) -> Text {
  readings = each_meter("reading", i => "{reading(i)}")
  send(api, "POST", "/rounds/{name}/readings", "\{\"readings\":{readings}}")
}

// Sends an adjustment of the first apartment's water meter, which has these further fields.
fn adjust(api: web.Client, name: Str, fields: Str) {
  body = "\{\"apartment\":{number(0)},\"utility\":\"water\",{fields}}"
  _ = send(api, "POST", "/rounds/{name}/adjustments", body)
}

// The body of a move on the month's 14th day.
fn move_at(name: Str, reading: Int, is_preview: Bool) -> Text {
  json.object()
    .put("date", "{name}-14")
    .object("water", json.object().put("reading", reading))
    .object("heating", json.object().put("reading", reading))
    .put("preview", is_preview)
    .finish()
}

// With the whole round uploaded, each leaver and each newcomer uses 10 more on each meter.
fn move_everyone(api: web.Client, name: Str, used: Int) {
  _ = upload_all(api, name, i => first_reading(i) + used + 20)
  for i in 0..apartments {
    body = move_at(name, first_reading(i) + used + 10, false)
    closing = send(api, "POST", "/apartments/{number(i)}/moves", body)
    if int_at(closing, "total") != 2 * 10 { panic("a closing bill is wrong") }
  }

  accept(api, name, send(api, "GET", "/rounds/{name}/review"), 10)
}

fn main() {
  url = settings.url("URL") else panic("URL isn't set")
  var api = web.Client { site: web.site(url) }, server = start()
  login = Login { name: "manager", password: "a long password" }
  api.auth = web.bearer_from_secret(api.post_json<Session>("/login", json.encode(login)).token, url)
  set_up(api)
  mistake = json.object()
    .put("old_reading", first_reading(0) + 1)
    .put("new_digits", 8)
    .put("new_reading", first_reading(0))
    .finish()
  adjust(api, month(0), "\"replacements\":[{List.filled(10, mistake).join(",")}]")
  for i in 0..unread_months {
    accept(api, month(i), send(api, "POST", "/rounds/{month(i)}/readings", `{"readings":[]}`), 15)
  }

  // Each meter has really used 20 a month, and not the 15 that was estimated.
  (last, used) = (month(unread_months), 20 * (unread_months + 1))
  adjust(api, last, `"retract_replacements":true`)
  _ = upload_all(api, last, i => first_reading(i ^ 1) + used)
  review = send(api, "GET", "/rounds/{last}/review")
  if count(review, "findings") != 2 * apartments { panic("a swap wasn't reported") }

  move = move_at(last, first_reading(0) + used, true)
  preview = send(api, "POST", "/apartments/{number(0)}/moves", move)
  if int_at(preview, "total") != 2 * (used - 15 * unread_months) { panic("a preview is wrong") }

  _ = swap_all(api, last, review)
  lapsed = json.parse(upload_all(api, last, i => first_reading(i) + used))
  if lapsed.at("findings").items().filter(it => it.at("problem").text() == "lapsed").size
      != 2 * apartments {
    panic("a lapsed swap wasn't reported")
  }

  swapped = swap_all(api, last, upload_all(api, last, i => first_reading(i ^ 1) + used))
  accept(api, last, swapped, used - 15 * unread_months)
  move_everyone(api, month(unread_months + 1), used)

  // The bills are really on the disk.
  _ = exec.stop(server, :kill, 0s)
  server = start()
  if count(send(api, "GET", "/apartments"), "apartments") != apartments {
    panic("an apartment is lost")
  }

  if count(send(api, "GET", "/rounds/{last}"), "meters") != 2 * apartments {
    panic("a reading is lost")
  }

  for i in [0, apartments - 1] {
    bills = json.parse(send(api, "GET", "/apartments/{number(i)}/bills"))
    moves = json.parse(send(api, "GET", "/apartments/{number(i)}/moves"))
    var paid = moves.at("moves").item(0).at("total").int()
    for bill in bills.at("bills").items() { paid += bill.at("total").int() }
    if paid != 2 * (used + 20) { panic("the bills don't add up to what was used") }

    // The late reading corrected every month from 15 to 20, and the bill before it knows nothing of
    // that.
    for (index, usage) in [(unread_months - 1, 15), (unread_months, 20), (unread_months + 1, 20)] {
      bill = json.parse(send(api, "GET", "/apartments/{number(i)}/bills/{month(index)}"))
      if utilities.any(utility => bill.at(utility).at("last_year").int() != usage) {
        panic("last year's figure is wrong")
      }
    }
  }

  if exec.stop(server, :term, 10s) is not :exited(0) { panic("the server didn't stop cleanly") }
}
