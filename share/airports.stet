// Airports and flight numbers, as agents type them.
import ./airport_time { ZoneName }

// Drops the case, spaces and hyphens that differ from one agent to the next.
fn squeezed(typed: Str) -> Text { typed.trim().upper_ascii().replace(" ", "").replace("-", "") }

fn is_letter(byte: u8) -> Bool { byte is 'A'..='Z' }

pub fn airport_code(typed: Str) -> Text? {
  code = squeezed(typed)
  if code.size == 3 and code.bytes.all(is_letter) { code } else { none }
}

// Returns the one spelling of a flight's number, so that "ua0482" and "UA 482" are the same flight.
pub fn flight_number(typed: Str) -> Text? {
  code = squeezed(typed)
  airline = code.first_bytes(2)
  is_airline =
    airline.bytes.all(it => is_letter(it) or it.is_digit()) and airline.bytes.any(is_letter)
  rest = try code.strip_prefix(airline)

  // A flight that's held overnight is sometimes given a letter after its number.
  has_suffix = rest.bytes.last() is some(last) and is_letter(last)
  digits = rest.first_bytes(if has_suffix { rest.size - 1 } else { rest.size })
  if not is_airline or digits.size > 4 { return none }
  "{airline} {try digits.parse_digits(10)}{try rest.strip_prefix(digits)}"
}

pub type AirportCode = Text
  where airport_code(it) is not none, "Enter a three-letter code, such as ORD."

pub type FlightNumber = Text
  where flight_number(it) is not none, "Enter a flight number, such as UA 482."

pub fn spell_airport(typed: AirportCode) -> AirportCode {
  airport_code(typed) else panic("its type has checked it")
}

pub fn spell_number(typed: FlightNumber) -> FlightNumber {
  flight_number(typed) else panic("its type has checked it")
}

// The time zones of the busiest airports. An agent says what any other's is, the first time that it
// comes up.
const airports_by_zone: List<(Text, Text)> = [
  ("America/New_York", "ATL BOS BWI CLE CLT CMH CVG DCA DTW EWR FLL IAD JFK LGA MCO MIA PHL TPA"),
  ("America/Chicago", "AUS BNA DAL DFW HOU IAH MCI MDW MKE MSP MSY ORD SAT STL"),
  ("America/Denver", "ABQ DEN SLC"),
  ("America/Phoenix", "PHX TUS"),
  ("America/Los_Angeles", "LAS LAX OAK PDX SAN SEA SFO SJC SMF SNA"),
  ("America/Anchorage", "ANC"),
  ("Pacific/Honolulu", "HNL OGG"),
  ("America/Toronto", "YOW YUL YYZ"),
  ("America/Vancouver", "YVR"),
  ("America/Mexico_City", "GDL MEX"),
  ("America/Bogota", "BOG"),
  ("America/Sao_Paulo", "GIG GRU"),
  ("Europe/London", "EDI LGW LHR MAN STN"),
  ("Europe/Dublin", "DUB"),
  ("Europe/Lisbon", "LIS OPO"),
  ("Europe/Madrid", "BCN MAD"),
  ("Europe/Paris", "CDG NCE ORY"),
  ("Europe/Amsterdam", "AMS"),
  ("Europe/Berlin", "BER DUS FRA MUC"),
  ("Europe/Zurich", "GVA ZRH"),
  ("Europe/Rome", "FCO MXP"),
  ("Europe/Istanbul", "IST"),
  ("Africa/Johannesburg", "CPT JNB"),
  ("Asia/Dubai", "AUH DXB"),
  ("Asia/Qatar", "DOH"),
  ("Asia/Kolkata", "BLR BOM DEL"),
  ("Asia/Bangkok", "BKK"),
  ("Asia/Singapore", "SIN"),
  ("Asia/Hong_Kong", "HKG"),
  ("Asia/Shanghai", "CAN PEK PVG"),
  ("Asia/Seoul", "ICN"),
  ("Asia/Tokyo", "HND KIX NRT"),
  ("Australia/Sydney", "SYD"),
  ("Pacific/Auckland", "AKL"),
]

pub fn well_known_zone(code: Str) -> ZoneName? {
  for (zone, codes) in airports_by_zone {
    if codes.split(' ').any(it => it == code) { return ZoneName.of(zone) }
  }

  none
}
