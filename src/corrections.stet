// Putting right what was misheard or mistyped. Any agent may correct a live delay, and the history
// keeps what it said before.
//
// The code is in three parts, which share these imports. They're one module, since a call's address
// has its module's name.
import calls { Edit, Seen }
import server/backend { Staff, Tx, User }
import ../share/airport_time { Minute, WallTime }
import ../share/flight { Flight }
import ./access { Found }
import ./announcements { Announcement }
import ./clashes
import ./entries { FlightEntry, entry_of, read_flight }
import ./history
import ./model/delay { Delay, horizon }
import ./model/merging { with_flight }
import ./model/staircase { Corrected, Step, position_of, records, with_correction, without_step }
import ./retiming
import ./shown
import ./shown { ShownDelay, Version }
import ./state { State }

part corrections/steps, corrections/flight, corrections/deletion
