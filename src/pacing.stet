// Keeps to the acquirer's rate as its server sees it.
//
// The client spaces requests evenly as it starts them. But one that's held up on the way, as by
// opening a connection, arrives close to those that follow it. All that's known about its arrival
// is that it's before the request ends, so here it counts until a whole period after that.
import tasks
import web { Http }
import ./acquirer { Rate }

pub shared port Recent = RecentRequests { try_start, end, time_to_settle }

// `settled_at` is when the latest request would have ended, if each were put off until a gap after
// the one before it.
pub type RecentRequests {
  rate: Rate,
  under_way: Size = 0,
  end_times: Deque<MonotonicTime> = Deque(),
  settled_at: MonotonicTime = MonotonicTime.distant_past(),
}
  claim every method { @rate == old @rate }

pub fn RecentRequests.new(rate: Rate) -> RecentRequests { RecentRequests { rate } }

// The number of requests that the server may have got in the period up to `now`, or may yet get.
spec fn RecentRequests.counted(self, now: MonotonicTime) -> Int {
  @under_way + @end_times.count(ended => now - ended < @rate.period)
}

pub type Turn = started | wait(Duration)

pub fn RecentRequests.try_start(edit self, now: MonotonicTime) -> Turn {
  // **The rate.** A request starts only if it fits in the rate, with all those that still count.
  claim if result is :started { @counted(now) <= @rate.requests }

  // It counts from then on, and no other request is forgotten early.
  claim @counted(now) == (old self).counted(now) + if result is :started { 1 } else { 0 }

  while @end_times.first() is some(ended) and now - ended >= @rate.period { @end_times.pop_front() }

  if @under_way + @end_times.size < @rate.requests {
    @under_way += 1
    return :started
  }

  oldest_end = @end_times.first() else now
  :wait(oldest_end + @rate.period - now)
}

pub fn RecentRequests.end(edit self, now: MonotonicTime) {
  require @under_way > 0

  // A request goes on counting, from the time that it ends.
  claim @counted(now) == (old self).counted(now) and @end_times.last() == now

  @under_way -= 1
  @end_times.push_back(now)
  @settled_at = max(@settled_at + @rate.gap(), now)
}

pub fn RecentRequests.time_to_settle(self, now: MonotonicTime) -> Duration {
  max(@settled_at - now, 0s)
}

// Call this before a run exits. The next run waits only one gap, which isn't enough if this one's
// last requests arrived close together.
pub fn settle() { _ = tasks.sleep(Recent.time_to_settle(Clock.monotonic())) }

// Wraps `Http`, so that it sees every try, including the client's retries.
pub data PacedHttp {}

pub PacedHttp is Http {
  fn send(self, url: Url, via: web.Route, request: web.Request) -> Http.send {
    // A request is sent once, and only while it's counted as under way.
    claim before Http.send(_, _, _) {
      last Recent.try_start returned :started and not Http.send called and not Recent.end called
    }

    claim after Recent.try_start(_) returned :started { Recent.end called }
    claim never uses Http except [Http.send]

    // The pool is never left to send it again, which nothing would count.
    claim before Http.send(_, route, _) { route.is_retried }

    // It adds no try to any call.
    claim Http.send.calls.size <= 1

    while Recent.try_start(Clock.monotonic()) is :wait(delay) {
      _ = tasks.sleep(delay)
      if tasks.cancel_reason() is some(reason) { return :ok(:not_sent(:no_turn(reason))) }
    }

    // Unless it's told that its caller retries, the pool sends a read again at once if a kept
    // connection drops it. acquirer.stet makes every further try itself, so each one comes here.
    counted = web.Route { ..via, is_retried: true }

    // Canceling can't call a request back. So even if its answer is no longer needed, it runs until
    // that comes or it times out, since it may yet arrive, or be answered with a Retry-After.
    answer = tasks.uncanceled(forever, () => Http.send(url, counted, request))
    Recent.end(Clock.monotonic())
    answer
  }

  forward send_listed,
    send_public,
    count_try,
    new_call,
    read,
    write,
    finish,
    close,
    socket_headers,
    accept_socket,
    run_socket,
    receive,
    send_message,
    unsent_bytes,
    wait_until_sent,
    close_socket,
    wait_to_retry
}
