// A cooperative house's job board. One server serves one house.
//
// What must never happen, and what stops it. The rules of `State.rules` are written out in rules/.
// - A reward changes after it's claimed, even if the job is dropped and then claimed again or
//   handed back. The claims on `Job` and `State.rules` rule that out.
// - Work is paid twice, or on its own worker's word. The same two rule that out.
// - A job is taken from someone who's entitled to it, or goes to someone who has moved out.
//   `State.rules` rules that out.
// - A job is handed over without its holder's offer or the housemate's acceptance, or with more
//   time to finish it. `State.rules` rules those out.
// - Accepting a job pays something other than the `offered_reward` that it showed. The claims on
//   `Job.accept_handover` rule that out.
// - Someone who has lived here vanishes from the record, or their work from the balances.
//   `State.rules` and the claims on `ledger.statement` rule that out.
// - Shares miss the pool, or ignore an absence. The claims on `ledger.statement` rule that out.
// - A month's standings, or what's carried forward, don't add up to 0. The claims on `Figures` rule
//   that out.
// - A newcomer inherits a leaver's standing that someone who came earlier could take. The claims on
//   `ledger.open_figures` rule that out.
// - Points appear or vanish between one month and the next.
//   `ledger.what_is_carried_out_is_brought_in` rules that out.
// - A closed month's balances change, or work is paid that they don't show. `State.rules` and the
//   claims on `ledger.statement` rule that out.
// - A month's starting values miss the pool. The claims on `chore.plan` rule that out.
// - An urgent job goes to someone who's away, or isn't furthest behind. The claims on
//   `assignment.assign` rule that out, and package.stet lets no other module assign a job.
// - Someone who is assigned a job that they've never had gets less than its top reward. The claims
//   on `Job` rule that out.
// - Someone keeps an urgent job from being assigned by claiming it again and again. `State.rules`
//   rules that out.
// - A chore loses value for having been assigned, or stays cheaper than the rest though it keeps
//   being assigned. The claims on `house.confirm` rule those out.
// - A chore waits for a confirmation, or has an open job that isn't its newest. `State.rules` rules
//   those out.
// - The steward changes the start of a job that someone has taken. `State.rules` rules that out.
// - A turn is posted twice, a new spacing skips one, or a replaced steward keeps the office. Only
//   tests stop those, in schedule.tests, chore_list.tests and residents.tests.
//
// long_run.tests compares the running server's jobs and balances with the house in model.tests.

import cores
import settings
import system
import server/auth
import server/config
import server/http
import server/members
import server/saved_state
import ./absences
import ./accounts
import ./balances
import ./board
import ./calendar
import ./chore_list
import ./invitations
import ./residents
import ./schedule
import ./state { database }
import ./upgrade

fn add_routes(edit router: http.Router<Text>) {
  accounts.add_routes(edit router)
  invitations.add_routes(edit router)
  residents.add_routes(edit router)
  absences.add_routes(edit router)
  balances.add_routes(edit router)
  chore_list.add_routes(edit router)
  board.add_routes(edit router)
  schedule.add_work(edit router)
  router.health("/healthz", () => true)
}

fn sign_in(request: http.SignInRequest) -> auth.SignIn<Text> {
  members.identify_caller(request, database.members())
}

pub fn main() {
  system.private_file_modes()  // so that this machine's other users can't read what it saves
  host = settings.host("HOST") else "127.0.0.1"
  port = settings.port("PORT") else 8080
  house_calendar = calendar.from_settings()
  http_config = http.Config {
    max_body: 65_536,
    staff_role: accounts.steward_role,
    logged_params: ["id"],  // The log shows each write's :id, so it mustn't be a secret.
  }

  // Check the settings first, since opening the data may upgrade it, and that can't be undone.
  http_config.validate(host)
  with saved_state.Store = database.open(), settings.Given = settings.give(house_calendar) {
    accounts.add_steward_from_settings()
    upgrade.run()
    cores.each(config.core_count(port), _ => {
      http.serve(
        host,
        port,
        http_config,
        sign_in,
        http.coded_errors,
        add_routes,
        store: database.upkeep(),
      )
    })
  }
}
