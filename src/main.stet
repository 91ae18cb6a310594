// A service that rehearses changes to domain records. NOTES.md has the rules that must always hold.
//
// What must never happen, and what stops it:
// - A plan that could lead to a retired server is called safe, or an old answer is dropped too
//   soon. See the claims on `single_routes.report_on`, whose terms are in visitors.stet.
// - A joint plan is called safe though it breaks a domain that it doesn't mention, or shows a
//   customer someone else's. See the claims on `joint_routes.report_on`.
// - Ignoring a name excuses a retired server, another name's loop or dead end, or one that a joint
//   plan brings about. The same claims rule those out.
// - Ignoring a name hides something. `rehearsals.examine` isn't given the list, and `waivers.mark`
//   claims to change only the marks.
// - A plan is called safe because the clock is behind a change to a domain. `report_on` has a claim
//   for that too, and `domain_routes.put_domain` and `remove_domain` claim to save the time.
// - A staff change loses an answer that visitors still have. `State.rules` is proved to rule that
//   out in every route.
// - The timings that are offered aren't those that were rehearsed. See the claims on
//   `safer_timings.suggest`, `reports.report` and `reports.joint_report`.
// - An offer costs a customer something that their plan didn't. `safer_timings.suggest` claims to
//   leave the same records and to break no other name, and postponing.tests checks that no edit
//   comes early for nothing.
// - Forgotten records cost a plan its verdict. `zones.Zone.eras` passes over them, and
//   forgetting.tests checks that they take none of its work.
// - A customer reads another's domain. The claims below and those in access.stet rule that out.
// - A customer changes a record, a rule or a retirement date. `State.rules` is proved to hold.
// - A stranger takes a departed customer's name. The claims below say where accounts are added and
//   closed, and `State.rules` keeps a closed one's name for good.
// - The last admin leaves. `accounts.leave` refuses that, in the change that closes an account.
// - One plan keeps a core busy for long. Each era that a lookup finds is paid for, by the claims
//   below.
// - One plan's reply takes the server's memory. A rehearsal counts its size as it goes, by
//   reply_sizes.stet, and `responses.encode` sends all of it or none.

import cores
import settings
import system
import server/account
import server/auth
import server/config
import server/http
import server/members
import server/private_rows
import server/saved_state
import ./access
import ./accounts
import ./dependents
import ./domain_routes
import ./hosts
import ./house_rule_routes
import ./joint_routes
import ./journeys
import ./lookups
import ./rehearsals
import ./retiming
import ./retirement_routes
import ./single_routes
import ./state { admin_role, database, staff_role }
import ./zones

// These are the only ways to look inside a stored zone.
claim never uses private_rows.read_as except [
  access.read_zone,
  hosts.Host.public_eras,
  hosts.Host.former_eras,
  hosts.Host.former_names,
  hosts.Host.former_targets,
  hosts.Host.is_clock_behind,
  state.State.rules,
]

// Only a rehearsal looks into other domains, and only to follow its caller's names.
claim never uses hosts.Host.public_eras except [
  journeys.gather,
  journeys.gather_only,
  dependents.targets_of,
  retiming.ordered,
]

claim never uses hosts.Host.former_eras except [
  journeys.gather,
  journeys.gather_only,
  dependents.targets_of,
]

claim never uses hosts.Host.former_names except [journeys.gather]
claim never uses hosts.Host.former_targets except [dependents.find]

// Looking a name up is what takes time, so it goes through lookups.stet, which charges an `Effort`
// for each era that it finds. Passing over older versions on the way isn't charged, so that they
// can't get a plan refused. `absences` only repeats, once, what `gather` has paid for.
claim never uses zones.Zone.eras except [
  lookups.eras,
  lookups.history,
  lookups.public_eras,
  rehearsals.absences,
]

claim never uses zones.Zone.answering except [
  lookups.answering,
  lookups.eras,
  lookups.history,
  lookups.public_eras,
  rehearsals.absences,
]

// An account is closed in just one place, which keeps its name and the last admin.
claim never uses members.delete_account
claim never uses members.remove_account except [accounts.leave]

// Only these add an account, so only they have to refuse a closed one's name.
claim never uses account.sign_up_with_rules except [accounts.join]
claim never uses members.add_account except [accounts.join, accounts.add_admin]

fn add_routes(edit router: http.Router<Text>) {
  accounts.add_routes(edit router)
  domain_routes.add_routes(edit router)
  house_rule_routes.add_routes(edit router)
  joint_routes.add_routes(edit router)
  single_routes.add_routes(edit router)
  retirement_routes.add_routes(edit router)
  router.health("/healthz", () => true)
}

fn sign_in(request: http.SignInRequest) -> auth.SignIn<Text> {
  members.identify_caller(request, database.members())
}

fn main() {
  system.private_file_modes()  // so that this machine's other users can't read what it saves
  host = settings.host("HOST") else "127.0.0.1"
  port = settings.port("PORT") else 8080

  // A rehearsal can be heavy, so one account gets only a few requests at once.
  http_config = http.Config { max_body: 65_536, staff_role, calls_per_tenant: 8 }

  // Check the settings first, since opening the data may upgrade it, and that can't be undone.
  http_config.validate(host)
  with saved_state.Store = database.open() {
    accounts.add_admin()
    cores.each(config.core_count(port), _ => {
      http.serve(
        host,
        port,
        http_config,
        sign_in,
        http.coded_errors,
        add_routes,
        store: database.upkeep(),
      )
    })
  }
}
