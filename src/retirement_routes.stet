// The routes for the dates when old servers retire.
import error
import json { Json }
import server/http { Request, Response, SignedIn, Staff }
import server/verbs { Verbs }
import ./addresses { Address }
import ./paging { Wanted }
import ./state { database }

pub fn add_routes(edit router: http.Router<Text>) {
  router.read("GET /retirements", list)
  router.write("PUT /retirements/:address", set)
  router.write("DELETE /retirements/:address", cancel)
}

data NewRetirement is Json { retires_at: Moment }
data Retirement is Json { address: Text, retires_at: Moment }

data RetirementPage { retirements: List<Retirement>, next: Text? }
RetirementPage is Json { writes_null = true }

// Customers need the dates to plan their moves.
fn list(_: SignedIn<Text>, request: Request, wanted: Wanted) -> RetirementPage {
  database.read(request, state => {
    page = state.retirements.all().page(wanted.from, wanted.limit, (address, retires_at) => {
      Retirement { address, retires_at }
    })

    RetirementPage { retirements: page.items, next: page.next }
  })
}

fn set(caller: Staff<Text>, request: Request, address: Address, new: NewRetirement) -> Response {
  database.write(request, caller, (state, _) => {
    status: u16 = if state.retirements.has(address.text()) { 200 } else { 201 }
    state.retirements.put(address.text(), new.retires_at)
    http.json_of(status, Retirement { address: address.text(), retires_at: new.retires_at })
  })
}

fn cancel(caller: Staff<Text>, request: Request, address: Address) -> Response {
  database.write(request, caller, (state, _) => {
    if not state.retirements.has(address.text()) { fail error.not_found() }
    state.retirements.remove(address.text())
    http.empty(204)
  })
}
