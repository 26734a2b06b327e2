// Who can sign in, and which crews the server starts with.
import server/scenarios { anonymous, checkpoint, read_file_bytes, start }
import ../main
import ./helpers/requests { panel_json, post_draft }
import ./helpers/server { crew_settings, signed_in, with_server }

with scenarios

test "a stranger is turned away" {
  with_server(() => {
    for stranger in [anonymous(), signed_in("eve")] {
      expect stranger.post("/panels", panel_json("MDP", "200")).status() == 401
    }
  })
}

test "a crew may be all masters, and each decision has its own master's name" {
  scenarios.run(
    main.main,
    settings: ["MASTERS=mia:mia-0123456789abcdef,max:max-0123456789abcdef"],
    () => {
      (mia, body) = (signed_in("mia"), panel_json("MDP", "200"))
      expect signed_in("ann").post("/panels", body).status() == 401
      panel = mia.post("/panels", body).text_at("id")
      path = "/drafts/{post_draft(panel, 0, [], by: "mia").text_at("id")}"
      expect signed_in("max").post("{path}/approve", "").text_at("decision.by") == "max"
    },
  )
}

// ## Tokens

// Starts the server with this one of the crew's settings replaced. If it refuses, it has to name
// the setting, show none of these tokens, and leave no data.
fn expect_start(setting: Str, value: Str, tokens: [Text], starts: Bool) {
  scenarios.run(main.main, autostart: false, settings: crew_settings, () => {
    since = checkpoint()
    start(["{setting}={value}"])
    expect (read_file_bytes("data/state.0") is not none) == starts
    if starts {
      expect since.exit_codes() == [] and anonymous().get("/healthz").status() == 200
    } else {
      expect since.exit_codes() == [2] and since.was_logged("error: {setting}")
      expect not tokens.any(token => since.was_logged(token))
    }
  })
}

test "the server won't start with a token under 16 bytes" {
  (short, long) = ("0123456789abcde", "0123456789abcdef")
  expect_start("MASTERS", "mia:{short}", [short], starts: false)
  expect_start("MASTERS", "\{\"{short}\": \"mia\"}", [short], starts: false)
  expect_start("MASTERS", "mia:{long}", [long], starts: true)
  expect_start("ELECTRICIANS", "ann:ann-{long},bob:4711", [long, "4711"], starts: false)
}

// What a token repeats, and how JSON could write that.
table Filler | text: Literal | in_json: Literal {
  letter     | "q"           | "q"
  escape     | "q"           | `\u0071`
  colon      | ":"           | ":"
  space      | "q q"         | "q q"
  accent     | "é"           | "é"
  emoji      | "💡"          | `\ud83d\udca1`
}

type TokenSize = Int where 4 <= it <= 24
type NameSize = Int where 0 <= it <= 24
data Member { name_size: NameSize, token_size: TokenSize, filler: Filler }
type Members = List<Member> where 1 <= it.size <= 3

test "a crew in either form starts just when each token has 16 bytes" (
  members: Members,
  is_json: Bool,
  are_masters: Bool,
) {
  set_time_limit(120s)
  var tokens = List<Text>(), entries = List<Text>()
  for i, member in members {
    Member { name_size, token_size, filler } = member
    count = (token_size - 2) / filler.text.size
    (name, ending) =
      ("{"n".repeat(name_size)}{i}", "#{i}".pad_end(token_size - count * filler.text.size, '#'))
    token = filler.text.repeat(count) + ending
    tokens.push(token)
    entries.push(
      if is_json {
        "\"{filler.in_json.repeat(count)}{ending}\" : \"{name}\""
      } else {
        "{name}:{token}"
      }
    )
  }

  expect_start(
    if are_masters { "MASTERS" } else { "ELECTRICIANS" },
    if is_json { " \{ {entries.join(", ")} }" } else { entries.join(",") },
    tokens,
    starts: members.all(member => member.token_size >= 16),
  )
}
