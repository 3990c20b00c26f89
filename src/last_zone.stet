// The time zone that the forms suggest for a small airport. This is a part of announcements, since
// a call's address has its module's name, and open pages and scripts know it by that.
part of announcements

// The time zone of the delay at this airport that was given its zone last, of those that name a
// place.
export query last_zone(_: User, db: State, airport: Text) -> ZoneName? {
  latest = db.delays.all_by(it => it.place_zone).under(airport).reversed().limit(1).values()
  latest.first()?.flight.zone
}
