test "the hops go where the template says, with the separator between them" {
  net = network.parse("ceiling 7\nalias AREA")
  path = path_rules.accept([:station("K1ABC-7"), :alias("AREA", 2)], 7)
  expect Format { template: "\{path}", separator: "," }.write(path, net) == "K1ABC-7,AREA-2"
  expect Format { template: "N0CALL>APRS,\{path}:", separator: "," }.write(path, net)
    == "N0CALL>APRS,K1ABC-7,AREA-2:"
  expect Format { template: "via \{path}", separator: " via " }.write(path, net)
    == "via K1ABC-7 via AREA-2"
}
