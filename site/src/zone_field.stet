// How the forms that open and correct a flight get from its departure airport to a time zone.
import widgets/combobox
import ../../share/airport_time { ZoneName, zones_matching }
import ../../share/airports { airport_code, well_known_zone }
import ../../src/announcements

// What a form has been told of the airport so far. One that isn't well known `needs_zone`.
pub data TypedAirport { code: Text?, zone: ZoneName?, needs_zone: Bool }

pub fn TypedAirport.new(typed_code: Str, typed_zone: Str) -> TypedAirport {
  code = airport_code(typed_code)
  known_zone = well_known_zone(code else "")
  TypedAirport {
    code,
    zone: known_zone else ZoneName.of(typed_zone),
    needs_zone: known_zone is none,
  }
}

// Asks for a small airport's time zone. If that's blank, it starts with the one that it was last
// given.
pub view ZoneField(airport: Text, typed: Text, on.enter: Text, ...input) {
  live last_used = Server.announcements.last_zone(airport)
  live matches = zones_matching(typed)

  task fill_in {
    restart on @last_used

    if typed.is_empty() and @last_used is some(some(name)) { on.enter(name) }
  }

  <div>
    <label>
      "{airport}'s time zone"
      <combobox.Combobox
        placeholder="A large city on the same time"
        text={typed}
        options={@matches[..min(@matches.size, 30)]}
        mode={:auto_highlight}
        on.input={on.enter(value)}
        on.pick={on.enter(value)}
        ...
      >
        view row(name) { {name} }
      </combobox.Combobox>
    </label>
  </div>
}
