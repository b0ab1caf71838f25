// The rate that --rate and --per give. pacing.tests has the ways that a server may upset it.
import server/scenarios { Peers, run_command }
import ../main { Server, answer, batch_header, with_tool }

with scenarios
with Peers = Server {}

test "runs that follow each other stay under the rate together" {
  with_tool(() => {
    for _ in 0..4 {
      run = run_command("--rate 4 --per 1m", input: "{batch_header}t1,10.4,2026-03-02")
      expect run.exit_code == 0
    }

    times = Peers.requests.map(request => request.at)
    expect times.size == 12
    for i in 4..times.size { expect 1m < times[i] - times[i - 4] < 70s }
  })
}

// The program can't tell a slow answer from a request that was slow to arrive.
test "a request counts toward the rate until a period after it's answered" {
  with_tool(() => {
    answer("/", :healthy, delay: 5s)
    expect run_command("--rate 1", input: "{batch_header}t1,10.4,2026-03-02").exit_code == 0
    times = Peers.requests.map(request => request.at)
    expect times.size == 3
    for i in 1..times.size { expect 6s <= times[i] - times[i - 1] < 6200ms }
  })
}
