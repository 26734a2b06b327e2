// The tests that try every route. Those on one subject are in scenes/.
import server/access_test { Customer }
import server/request_search
import server/scenarios
import ./samples { circuit }
import ./scenes/helpers/requests {
  add_draft, add_panel, approve, move, post_amendment, retire, send_back, withdraw,
}
import ./scenes/helpers/server { signed_in, with_server }

with scenarios

// Takes a small job through every route, for the two tests that make up requests of their own.
fn set_up_job(name: Str) -> Customer {
  (ann, mia) = (signed_in("ann"), signed_in("mia"))
  main_panel = add_panel("{name} MDP", "30")
  subpanel = add_panel("{name} LP", "25", main_panel)
  _ = retire(add_panel("{name} old", "25"))
  _ = approve(add_draft(main_panel, 0, [circuit([1, 3], 10)]))
  _ = send_back(add_draft(subpanel, 0, [circuit([1], 20, true)]))
  _ = withdraw(add_draft(subpanel, 0, [circuit([2], 20)]))
  _ = add_draft(subpanel, 0, [circuit([1], 16, true)])
  _ = post_amendment(main_panel, 1, [3], [circuit([1], 12)])
  _ = move(add_panel("{name} spare", "25", main_panel), subpanel)
  Customer {
    people: [mia, ann],
    refused: [
      (ann, "POST /drafts/:id/approve /drafts/:id/return /panels/:id/move /panels/:id/retire"),
    ],
  }
}

// The crew shares everything, so this tries strangers on every route, and Ann on a master's.
test "each route turns away those who may not use it" {
  set_time_limit(5m)
  access_test.run(with_server, set_up_job, [:shared("/*")])
}

test "no sequence of requests breaks a rule" (seed: request_search.Seed) {
  set_time_limit(5m)
  request_search.run(with_server, seed, set_up_job)
}
