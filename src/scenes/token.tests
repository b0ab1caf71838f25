// Sending the token, and stopping when the acquirer refuses it.
import server/scenarios { CommandResult, Peers, run_command }
import ../main {
  SceneAnswer, Server, answer, batch_header, filings_of, report_header, requested_paths,
  sample_rows, screen, with_tool,
}

with scenarios
with Peers = Server {}

const token_refusal =
  "screen-chargebacks: the report is incomplete: the acquirer needs a valid ACQUIRER_TOKEN\n"

test "the token is sent, and the run stops if it's refused" {
  with_tool(() => {
    expect screen("t1,10.4,2026-03-02", "ACQUIRER_TOKEN=placeholder").exit_code == 0
    expect Peers.requests.map(request => request.header("authorization") else "none")
      == List.filled(3, "Bearer placeholder")

    answer("/", :unauthorized)
    expect screen(sample_rows())
      == CommandResult { exit_code: 3, stdout: report_header, stderr: token_refusal }
  })
}

test "the token isn't sent to another machine without https" {
  with_tool(() => {
    run = screen(
      "t1,10.4,2026-03-02",
      "ACQUIRER_URL=http://acquirer.example ACQUIRER_TOKEN=placeholder",
    )
    expect run.exit_code == 2 and run.stdout == "" and not run.stderr.contains("placeholder")
    expect run.stderr.contains("a secret can only be sent to an https address or to this machine")
  })
}

// At the lowest rates, the second record is still waiting for its turn when the first one fails.
test "a 401 for one record stops the run after a 403 for the other" {
  with_tool(() => {
    (forbidden, refused) = each(("authorization", "delivery"), ("delivery", "authorization"))
    answer("/transactions/t1/{forbidden}", :forbidden)
    answer("/transactions/t1/{refused}", :unauthorized, delay: 300ms)
    expect run_command("--rate {each(100, 20, 2, 1)}", input: batch_header + filings_of("t1 t2"))
      == CommandResult { exit_code: 3, stdout: report_header, stderr: token_refusal }
    expect not requested_paths().any(path => path.contains("t2"))
  })
}

test "a record that's still waiting for its turn isn't asked for after a 401" {
  with_tool(() => {
    answer("/transactions/", :unauthorized, is_once: true)
    expect run_command("--rate 1", input: batch_header + filings_of("t1")).exit_code == 3
    expect Peers.requests.size == 2
  })
}

type Tenths = Int where 0 <= it <= 30
type LowRate = Int where 1 <= it <= 30

// The rule is answered, and then these are the answers to the next requests, whatever they're for.
test "the exit code is 3 just if the server answered 401, whatever it did with other requests" (
  answers: [(SceneAnswer, Tenths); 6],
  rate: LowRate,
) {
  with_tool(() => {
    for (given, tenths) in answers {
      answer("/transactions/", given, delay: tenths * 100ms, is_once: true)
    }

    run = run_command("--rate {rate}", input: batch_header + filings_of("t1 t2 unknown"))
    used = answers.first_items(Peers.requests.size - 1)
    expect (run.exit_code == 3) == used.any(((given, _)) => given is :unauthorized)
  })
}
