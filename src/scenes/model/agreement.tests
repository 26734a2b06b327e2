// The server agrees with a plain model, on generated jobs.
import random
import server/scenarios
import ../helpers/server { with_daily_limit, with_server }
import ./compare { Action, NewPanel, Reached }
import ./generators { random_action, random_panel }
import ./model { Verdict }

with scenarios

type FirstPanels = List<NewPanel> where 1 <= it.size <= 5
type Actions = List<Action> where it.size <= 24

test "the server agrees with a plain model of the job" (panels: FirstPanels, actions: Actions) {
  set_time_limit(5m)
  with_server(() => { _ = compare.run(panels, actions, 1_000) })
}

type SmallLimit = Int where 1 <= it <= 4

test "the server agrees with the model under a small limit" (
  panels: FirstPanels,
  actions: Actions,
  limit: SmallLimit,
) {
  set_time_limit(5m)
  with_daily_limit(limit, () => { _ = compare.run(panels, actions, limit) })
}

// Generated lists are mostly too short to fill a feeder and then free it.
test "the server agrees with the model over long, busy jobs, which reach every verdict" {
  set_time_limit(5m)
  var runs = List<Reached>()
  for seed in 1..=5 {
    var rng = random.new(u64(seed))
    panels = List.filled_by(5, _ => random_panel(edit rng))
    actions = List.filled_by(600, step => {
      match step % 100 {
        49 => Action.midnight
        99 => Action.crash
        else => random_action(edit rng)
      }
    })

    limit = if seed == 5 { 8 } else { 1_000 }
    with_daily_limit(limit, () => runs.push(compare.run(panels, actions, limit)))
  }

  verdicts = runs.flat_map(run => run.verdicts)
  expect Verdict.all.filter(verdict => not verdicts.has(verdict)) == []
  expect runs.sum(run => run.approved_late) >= 10
  expect runs.sum(run => run.spoiled) >= 10

  moves = runs.flat_map(run => run.moves)
  for verdict in [Verdict.accepted, :retired, :feeds_itself, :no_such_phase, :overloaded] {
    expect moves.count(other => other == verdict) >= 5
  }
}
