// The routes for the house rules.
import server/http { Request, Response, SignedIn, Staff }
import server/verbs { Verbs }
import ./house_rules { HouseRules }
import ./state { database }

pub fn add_routes(edit router: http.Router<Text>) {
  router.read("GET /rules", show)

  // allow(mass-assignment): staff are meant to set every rule.
  router.write("PUT /rules", set)
}

fn show(_: SignedIn<Text>) -> HouseRules { database.state().house_rules }

fn set(caller: Staff<Text>, request: Request, new: HouseRules) -> Response {
  database.write(request, caller, (state, _) => {
    state.house_rules = new
    http.json_of(200, new)
  })
}
