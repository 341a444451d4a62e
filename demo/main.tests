import system { FakeLog, FakeStdout }

test "the demo prints its page" {
  var stdout = FakeStdout.new()
  code = with Console = edit stdout, Log = FakeLog.new() { main() }
  expect code == 0
  expect stdout.out.utf8_lossy() == """
    # HELP http_requests_total Requests served.
    # TYPE http_requests_total counter
    http_requests_total\{path="/"} 120
    http_requests_total\{path="/health"} 15
    http_requests_total\{series_overflow="true"} 3
    # TYPE job_seconds histogram
    job_seconds_bucket\{le="0.1"} 5
    job_seconds_bucket\{le="1"} 7
    job_seconds_bucket\{le="+Inf"} 8
    job_seconds_sum 4.25
    job_seconds_count 8
    # TYPE queue_length gauge
    queue_length 4

    """
}
