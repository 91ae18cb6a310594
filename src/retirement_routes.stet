// The routes for the dates when old servers retire.
import json { Json }
import server/http { Request, Response, Staff }
import server/verbs { Verbs }
import ./addresses { Address }
import ./state { database }

pub fn add_routes(edit router: http.Router<Text>) { router.write("PUT /retirements/:address", set) }

data NewRetirement is Json { retires_at: Moment }
data Retirement is Json { address: Text, retires_at: Moment }

fn set(caller: Staff<Text>, request: Request, address: Address, new: NewRetirement) -> Response {
  database.write(request, caller, (state, _) => {
    status: u16 = if state.retirements.has(address.text()) { 200 } else { 201 }
    state.retirements.put(address.text(), new.retires_at)
    http.json_of(status, Retirement { address: address.text(), retires_at: new.retires_at })
  })
}
