// How either route's rehearsal becomes its response.
import error
import json { Json }
import server/http { Request, Response }
import ./effort { TooTangled }
import ./rehearsals { ClockBehind }
import ./reply_sizes
import ./state { State, database }

pub const options = http.Options { max_body: 1 << 20, cpu: 1s }

// `report_on` is given the stored data and the time.
pub fn respond<T: Json>(
  request: Request,
  report_on: fn(State, Moment) -> T fails ClockBehind | TooTangled | error.Error,
) -> Response {
  now = Clock.now()

  // A large report is encoded here, where that doesn't hold up other requests.
  database.read(request, state => http.json(200, body_of(() => report_on(state, now))))
}

// Returns the report's JSON, or fails with the refusal that the caller gets in its place.
pub fn body_of<T: Json>(report: fn() -> T fails ClockBehind | TooTangled | error.Error) -> Text {
  encode(report()) catch e {
    fail match e {
      // It names no domain, since the one that changed may be another customer's.
      ClockBehind(_) => error.conflict(
        "the server's clock is behind a change that staff have made",
        code: "clock_behind",
      )
      TooTangled(_) =>
        error.new(422, "the names could lead too many ways to check them all", code: "too_tangled")
      error.Error(refused) => refused
    }
  }
}

// A rehearsal stops well before this limit, so long as `reply_sizes` agrees with the report.
fn encode<T: Json>(report: T) -> Text {
  claim if succeeds { result == json.encode(report) and result.size <= 20_000_000 }

  body = json.encode(report)
  if body.size > reply_sizes.max_reply { fail TooTangled {} }
  body
}
