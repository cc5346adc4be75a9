// Helpers for the tests that run the real server, beside an empty database.
import json { Json }
import keys { FakeKeys }
import server/db { Schema }
import server/scenarios { Reply, TestClient, as_user }
import server/test_db
import ./database
import ./main as service

const admin_token: Str = "the admin's token for tests"

// The test database accepts any client, so its password is empty.
pub fn server_keys() -> FakeKeys {
  FakeKeys.with_keys([("DATABASE_URL", "".bytes), ("ADMIN_TOKEN", admin_token.bytes)])
}

pub fn with_server(scene: fn()) { test_db.run(service.main, database.Migrations.steps, scene) }

pub fn with_token(name: Str, token: Str) -> TestClient {
  as_user(name).with_header("authorization", "Bearer {token}")
}

pub fn inspector() -> TestClient { with_token("admin", admin_token) }

pub fn with_new_token(name: Str, account: Int) -> TestClient {
  with_token(name, inspector().post("/accounts/{account}/token", "").text_at("token"))
}

// An account, and a client that has its latest token.
pub data Person { id: Int, client: TestClient }

fn add_person(name: Str, role: Str) -> Person {
  body = json.object().put("name", name).put("role", role).finish()
  id = inspector().post("/accounts", body).int_at("id")
  Person { id, client: with_new_token(name, id) }
}

pub fn add_broker(name: Str) -> Person { add_person(name, "broker") }

// A deputy is an inspector who isn't the admin.
pub fn add_deputy(name: Str) -> Person { add_person(name, "inspector") }

// A resolution to send. Whatever is none is left out, so that the server's default applies.
pub data AgendaItem is Json { title: Text = "Item", threshold: Text? = none, basis: Text? = none }

pub fn plain_agenda(size: Size) -> List<AgendaItem> {
  List.filled_by(size, at => AgendaItem { title: "Item {at + 1}" })
}

data SentEntitlement is Json { broker: Int, shares: Int }

data SentMeeting is Json {
  name: Text,
  quorum: Text?,
  resolutions: List<AgendaItem>,
  entitlements: List<SentEntitlement>,
}

// `register` has each broker's id and its shares.
pub fn meeting_body(
  register: [(Int, Int)],
  agenda: [AgendaItem] = plain_agenda(2),
  quorum: Str? = none,
) -> Text {
  entitlements = register.map(((broker, shares)) => SentEntitlement { broker, shares })
  json.encode(SentMeeting { name: "AGM", quorum, resolutions: agenda, entitlements })
}

// Returns the path of a new meeting with two resolutions, where each broker has 1,000 shares.
pub fn open_meeting(brokers: [Person], quorum: Str? = none) -> Text {
  body = meeting_body(brokers.map(broker => (broker.id, 1000)), quorum: quorum)
  "/meetings/{inspector().post("/meetings", body).int_at("id")}"
}

// A broker's book in one meeting, and the client that's using it.
pub data Desk { client: TestClient, meeting: Text, path: Text }

pub fn Person.desk(self, meeting: Str) -> Desk {
  Desk { client: @client, meeting, path: "{meeting}/brokers/{@id}" }
}

// Returns the desk of the only broker in a new meeting.
pub fn lone_desk() -> Desk {
  ann = add_broker("ann")
  ann.desk(open_meeting([ann]))
}

pub fn Desk.used_by(self, client: TestClient) -> Desk { Desk { ..self, client } }

pub fn Desk.get(self, rest: Str = "") -> Reply { @client.get("{@path}{rest}") }

pub fn Desk.file(self, kind: Str, reference: Str, lines: Str) -> Reply {
  body = "\{\"kind\":\"{kind}\",\"reference\":\"{reference}\",\"lines\":[{lines}]}"
  @client.post("{@path}/proxies", body)
}

pub fn Desk.add(self, reference: Str, lines: Str) -> Reply { @file("additional", reference, lines) }

pub fn Desk.replace(self, reference: Str, lines: Str) -> Reply {
  @file("replacement", reference, lines)
}

pub fn Desk.correct(self, number: Int, reference: Str, lines: Str) -> Reply {
  fields = "\"reference\":\"{reference}\",\"replaces\":{number},\"lines\":[{lines}]"
  @client.post("{@path}/proxies", "\{\"kind\":\"replacement\",{fields}}")
}

pub fn Desk.pass(self, reference: Str, lines: Str) -> Reply {
  fields = "\"reference\":\"{reference}\",\"attendee\":\"Cy\",\"lines\":[{lines}]"
  @client.post("{@path}/proxies", "\{\"kind\":\"legal\",{fields}}")
}

pub fn Desk.ballot(self, number: Int, lines: Str) -> Reply {
  @client.post("{@path}/proxies/{number}/ballot", "\{\"lines\":[{lines}]}")
}

pub fn Desk.withdraw(self, number: Int) -> Reply {
  @client.post("{@path}/proxies/{number}/withdraw", "")
}

pub fn Desk.strike(self, number: Int, resolution: Int, shares: Str) -> Reply {
  fields = "\"proxy\":{number},\"resolution\":{resolution},\"strike\":{shares}"
  @client.post("{@path}/rulings", "\{{fields},\"reason\":\"On loan\"}")
}

pub fn Desk.withdraw_ruling(self, number: Int) -> Reply {
  @client.post("{@path}/rulings/{number}/withdraw", "")
}

pub fn Desk.set_entitlement(self, shares: Int) -> Reply {
  @client.put("{@path}/entitlement", json.object().put("shares", shares).finish())
}

// Returns the status of a refusal and its code, as in "409 duplicate".
pub fn refusal(reply: Reply) -> Text { "{reply.status()} {reply.text_at("code")}" }

// Describes the counted, held and unvoted shares in the part of a reply that's at `path`.
pub fn figures(reply: Reply, path: Str) -> Text {
  choices = ["for", "against", "abstain"].map(name => "{reply.int_at("{path}.counted.{name}")}")
  "{choices.join("/")}, {reply.int_at("{path}.held")} held, {reply.int_at("{path}.unvoted")} unvoted"
}

pub fn Desk.position(self, resolution: Int) -> Text {
  figures(@get(), "resolutions.{resolution - 1}")
}

// Describes a resolution's result, as in "600/0/0, 0 held, 400 unvoted: passing, settled".
pub fn result_of(meeting: Str, resolution: Int) -> Text {
  (reply, path) = (inspector().get("{meeting}/results"), "resolutions.{resolution - 1}")
  side = if reply.json_at("{path}.is_passing") == "true" { "passing" } else { "failing" }
  settled = if reply.json_at("{path}.is_settled") == "true" { ", settled" } else { "" }
  "{figures(reply, path)}: {side}{settled}"
}

// Describes a meeting's attendance, as in "600 of 1000 present, 501 needed: met, settled".
pub fn quorum_of(meeting: Str) -> Text {
  reply = inspector().get("{meeting}/results")
  shares = ["present", "register", "needed"].map(name => reply.int_at("attendance.{name}"))
  side = if reply.json_at("attendance.is_met") == "true" { "met" } else { "missed" }
  settled = if reply.json_at("attendance.is_settled") == "true" { ", settled" } else { "" }
  "{shares[0]} of {shares[1]} present, {shares[2]} needed: {side}{settled}"
}

pub fn close_polls(meeting: Str) {
  expect inspector().post("{meeting}/close", "").status() == 204
}

// A request for each route that saves, and for each kind of form. An inspector can send them in
// this order, after `prepare_for_writes`.
pub const writes: List<(Text, Text, Text)> = [
  ("POST", "/accounts", `{"name":"Eve","role":"broker"}`),
  ("POST", "/meetings", meeting_body([(2, 5)])),
  ("POST", "/meetings/1/brokers", `{"broker":3,"shares":5}`),
  ("PUT", "/meetings/1/brokers/2/entitlement", `{"shares":900}`),
  (
    "POST",
    "/meetings/1/brokers/2/proxies",
    `{"kind":"additional","reference":"B","lines":[{"resolution":1}]}`,
  ),
  (
    "POST",
    "/meetings/1/brokers/2/proxies",
    `{"kind":"replacement","reference":"C","replaces":2,"lines":[{"resolution":1}]}`,
  ),
  (
    "POST",
    "/meetings/1/brokers/2/proxies",
    `{"kind":"legal","reference":"D","attendee":"Cy","lines":[{"resolution":2,"shares":5}]}`,
  ),
  ("POST", "/meetings/1/brokers/2/proxies/1/ballot", `{"lines":[{"resolution":1,"for":5}]}`),
  (
    "POST",
    "/meetings/1/brokers/2/rulings",
    `{"proxy":1,"resolution":1,"strike":{"shares":5},"reason":"Sold"}`,
  ),
  ("POST", "/meetings/1/brokers/2/rulings/1/withdraw", `{}`),
  ("POST", "/meetings/1/brokers/2/proxies/1/withdraw", `{}`),
  ("POST", "/meetings/1/close", `{}`),
  ("POST", "/accounts/4/token", `{}`),
]

// Ann is account 2, Bo is 3, and the deputy inspector is 4.
pub fn prepare_for_writes() {
  ann = lone_desk()
  _ = add_broker("bo")
  _ = ann.pass("A", `{"resolution":1,"shares":1200}`)
  _ = ann.used_by(inspector()).strike(1, 1, `{"shares":5}`)
  _ = add_deputy("di")
}
