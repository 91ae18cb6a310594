// What people do in a scene. A scene runs the real server on a simulated network, disk and clock,
// which starts just after 09:00 UTC on 2027-03-01.
import json
import server/scenarios { Reply, TestClient, anonymous, as_user, move_clock }
import ../records { Record, Ttl }
import ../replies { Edit, JointReply, Route }
import ../samples { name_of, old_server, today }

pub fn set_clock(time: Str) { move_clock(today(time) - Clock.now()) }

pub fn join_as(name: Str) -> Reply {
  sent = name.percent_encode()
  anonymous().post("/join", "name={sent}&password={sent}+password", :form)
}

pub fn sign_up(name: Str) -> TestClient { as_user(name).with_login(join_as(name)) }

pub fn log_in(name: Str) -> TestClient {
  as_user(name)
    .with_login(anonymous().post("/login", "name={name}&password={name}+password", :form))
}

pub const noon = `{"retires_at":"2027-03-01T12:00:00Z"}`

pub fn retire(staff: TestClient, time: Str, address: Str = old_server) {
  body = json.object().put("retires_at", today(time)).finish()
  expect staff.put("/retirements/{address}", body).status() is 200 | 201
}

pub const strict_rules = `{"min_ttl":300,"max_ttl":3600,"max_aliases":2,"allows_wildcards":false,`
  + `"allows_apex_alias":false,"forbidden_networks":["10.0.0.0/8"]}`

pub fn try_store(
  client: TestClient,
  domain: Str,
  owner: Str?,
  records: List<Record>,
  missing_ttl: Ttl = 300,
) -> Reply {
  body = json.object().put("owner", owner).put("missing_ttl", missing_ttl).put("records", records)
  client.put("/domains/{domain}", body.finish())
}

// This is `try_store`, for a scene that needs it to work.
pub fn store(
  staff: TestClient,
  domain: Str,
  owner: Str?,
  records: List<Record>,
  missing_ttl: Ttl = 300,
) {
  expect try_store(staff, domain, owner, records, missing_ttl).status() is 200 | 201
}

// Gives Ann these domains at 06:00, and returns her at 09:00. The old server retires at 12:00.
pub fn open_with(domains: [Str], records: List<Record>) -> TestClient {
  set_clock("06:00")
  (boss, ann) = (log_in("boss"), sign_up("ann"))
  retire(boss, "12:00")
  for domain in domains {
    store(boss, domain, "ann", records.filter(record => record.name.is_within(name_of(domain))))
  }

  set_clock("09:00")
  ann
}

pub fn each_route() -> Route { each(Route.domain("a.test"), Route.joint) }

pub fn rehearse(
  client: TestClient,
  route: Route,
  edits: List<Edit> = [],
  owner: Text? = none,
  ignore: List<Text>? = none,
) -> Reply {
  client.post(route.path(), json.encode(replies.Plan { edits, owner, ignore }))
}

// These two rehearse a plan that gets a verdict, and read the reply.
pub fn report_for(
  client: TestClient,
  domain: Str,
  edits: List<Edit>,
  ignore: List<Text>? = none,
) -> replies.Reply {
  json.decode_strict<replies.Reply>(rehearse(client, :domain(domain), edits, ignore: ignore).body)
}

pub fn joint_report_for(
  client: TestClient,
  edits: List<Edit> = [],
  owner: Text? = none,
  ignore: List<Text>? = none,
) -> JointReply {
  json.decode_strict<JointReply>(rehearse(client, :joint, edits, owner, ignore).body)
}

pub fn is_clock_behind(reply: Reply) -> Bool {
  reply.status() == 409
    and reply.text_at("error") == "clock_behind"
    and not reply.contains("verdict")
    and not reply.contains(".test")
}
