test clean_family {
  "http_requests_total"  => "http_requests_total"
  "job:Errors:rate5m"    => "job:Errors:rate5m"
  "http.server-requests" => "http_server_requests"
  "5xx"                  => "_5xx"
  "größe"                => "gr__e"
  "a\n# TYPE b"          => "a___TYPE_b"
  "__own"                => "__own"
}

test clean_label {
  "method"    => "method"
  "peer:port" => "peer_port"
  "2nd"       => "_2nd"
  "_own"      => "_own"
  "__name__"  => "_name__"
  "..name"    => "_name"
  "名前"      => "_"
}

test "a clean name doesn't change if it's cleaned again" (name: Text) {
  expect clean_family(clean_family(name)) == clean_family(name)
  expect clean_label(clean_label(name)) == clean_label(name)
}
