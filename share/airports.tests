test "a flight number has one spelling" {
  expect flight_number(each("UA 482", "ua482", "UA0482", " ua-482 ")) == "UA 482"
  expect flight_number("b6 12") == "B6 12" and flight_number("9w7") == "9W 7"
  expect flight_number("ba 0117d") == "BA 117D"
}

test "other text isn't a flight number" {
  expect flight_number(each("", "UA", "482", "UA 48215", "United 482", "Ü1 2", "UA+4", "UAX"))
    is none
}

expect airport_code(" ord") == "ORD"
  and airport_code("KORD") is none
  and airport_code("0RD") is none

test "every airport that's listed has the zone that it's listed under" {
  for (zone, codes) in airports_by_zone {
    for code in codes.split(' ') { expect well_known_zone(code) == zone }
  }

  expect well_known_zone("BZN") is none
}
