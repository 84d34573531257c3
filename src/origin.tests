import ./wire { session_of }

test "merging ports joins sessions that differ in their sending port, and no others" {
  merge_ports = each(false, true)
  usual = session_of("[fe80::7]:5000")
  (other, is_same) = each(
    (usual, true),
    (session_of("[fe80::7]:5001"), merge_ports),
    (session_of("[fe80::7]:0"), merge_ports),
    (session_of("[fe80::8]:5000"), false),
    (session_of("[fe80::7]:5000", "10.0.0.2:4739"), false),
    (session_of("[fe80::7]:5000", "10.0.0.1:4740"), false),
    (Session { ..usual, zone: 2 }, false),
  )
  expect (Origin.of(other, merge_ports) == Origin.of(usual, merge_ports)) == is_same
}

test "the log leaves out the sending port only if ports are merged" {
  (exporter, address) =
    each(("127.0.0.1:5000", "127.0.0.1"), ("[::1]:5000", "::1"), ("[::]:0", "::"))
  expect Origin.of(session_of(exporter), merge_ports: false).exporter() == exporter
  expect Origin.of(session_of(exporter), merge_ports: true).exporter() == address
}
