// Takes generated actions on both the server and a plain list of delays, which is written from the
// rules in NOTES.md. They have to accept the same actions, and then show the same steps, counts
// and calls.
//
// There are few numbers, nights, times and reasons, so that actions often meet. Every flight is due
// at 22:00, and the list keeps each time as the minutes after 22:00 last night, by its own
// airport's clock. So correcting an airport changes none of them.
import calls { CallError, CallErrorKind, Edit, Seen }
import server/scenarios { TestClient, kill, start }
import ../share/airport_time { AirportClock, ClockText, Minute, ZoneName }
import ../share/airports { AirportCode, FlightNumber }
import ../share/odds { Ending, Tally, odds_by }
import ./announcements { Announcement }
import ./call_list
import ./corrections { CorrectionKind }
import ./delays
import ./desk { Desk, at, at_desk, correct_airport, correction, deletion, entry, named, pair }
import ./duplicates
import ./handling
import ./history
import ./model/merging { NumberKind }
import ./model/traveler { TravelerName }
import ./outcomes
import ./reasons
import ./settling
import ./shown { Version }
import ./trail
import ./travelers { Details }

table Number | text: FlightNumber {
  united     | "UA 1"
  lufthansa  | "LH 2"
  delta      | "DL 3"
  iberia     | "IB 4"
}

// `last_night` is the instant of 22:00 there on 28 February 2027. A flight is opened at O'Hare.
table Airport | code: AirportCode | zone: ZoneName     | last_night: Int {
  ohare       | "ORD"             | "America/Chicago"  | 30_064_560
  midway      | "MDW"             | "America/Chicago"  | 30_064_560
  kennedy     | "JFK"             | "America/New_York" | 30_064_500
  aspen       | "ASE"             | "America/Denver"   | 30_064_620
}

table Cause   | title: Str {
  crew        | "Crew"
  weather     | "Weather"
  maintenance | "Maintenance"
}

table Slot | clock: ClockText | minutes: Int {
  first    | "22:30"          | 30
  second   | "23:00"          | 60
  third    | "23:01"          | 61
  fourth   | "23:30"          | 90
  fifth    | "00:00"          | 120
}

type NightsAgo = Int where 0 <= it <= 1

// A position in a list, which wraps around.
type Pick = Int where 0 <= it <= 7

type Deed =
  | log(Slot, Cause, was_missed: Bool)
  | log_a_day_later(Slot, was_missed: Bool, is_date_confirmed: Bool)
  | correct_step(Pick, Slot, Cause, CorrectionKind?)
  | remove_step(Pick)
  | correct_flight(Number, NightsAgo, Airport?)
  | correct_airport(Airport)
  | finish(departure: Slot?, is_confirmed: Bool)
  | reopen
  | add_traveler(deadline: Slot)
  | absorb(Pick, NumberKind?)
  | delete

type Person = ann | bo | sue

// The first two are one name.
table Name    | text: TravelerName {
  kim         | "Kim"
  shouted_kim | "KIM"
  lee         | "Lee"
}

type Errand =
  | take_charge(is_takeover: Bool)
  | hand_back
  | rename(Name)
  | change_deadline(Slot)
  | move(Pick, deadline: Slot)
  | settle
  | undo_settling
  | remove

type Action =
  | open(Number, NightsAgo, Slot, Cause)
  | open_missed(Number, NightsAgo, Slot, Cause)
  | change(Pick, Deed)
  | tend(Pick, Person, Errand)
  | tend_from_an_old_screen(Pick, Person, Errand)
  | merge_reasons(Cause, into: Cause)
  | unmerge(Cause)
  | restart

data PlainStep { minute: Int, cause: Cause }
type PlainEnd = live | departed(Int) | canceled

// `earlier` is what a screen showed before their last change.
data PlainTraveler {
  id: Text,
  delay_id: Text,
  name: TravelerName,
  deadline: Int,
  handler: Person? = none,
  is_settled: Bool = false,
  trail: List<Person> = [:bo],
  earlier: Version? = none,
}

// Its own number comes first.
data PlainDelay {
  id: Text,
  numbers: List<Number>,
  nights_ago: Int,
  steps: List<PlainStep>,
  end: PlainEnd = :live,
  airport: Airport = :ohare,
}

data PlainLog {
  delays: List<PlainDelay> = [],
  travelers: List<PlainTraveler> = [],
  merged_into: Map<Cause, Cause> = Map(),
  traveler_count: Int = 0,
}

fn minute(slot: Slot, nights_ago: Int) -> Int { slot.minutes - nights_ago * 1440 }

fn PlainLog.counts_as(self, cause: Cause) -> Cause {
  if @merged_into.get(cause) is some(target) { @counts_as(target) } else { cause }
}

fn PlainLog.position_of(self, number: Number, nights_ago: Int, airport: Airport) -> Size? {
  @delays.find_where(
    it => it.nights_ago == nights_ago and it.airport == airport and it.numbers.has(number)
  )
}

fn PlainDelay.hear(edit self, step: PlainStep) {
  if not @steps.any(it => it.minute == step.minute) { @steps.push(step) }
  @steps.sort_by(it => it.minute)
}

fn PlainDelay.latest(self) -> PlainStep { @steps[@steps.size - 1] }

fn PlainDelay.takes(
  self,
  step: PlainStep,
  was_missed: Bool,
  is_date_confirmed: Bool = false,
) -> Bool {
  is_logged = @steps.any(it => it.minute == step.minute)
  is_in_order = step.minute > @latest().minute or was_missed
  is_dated = step.minute + 1440 * @nights_ago <= 1440 or is_date_confirmed
  @end is :live and (is_logged or (is_in_order and is_dated))
}

fn PlainLog.delay_of(self, traveler: PlainTraveler) -> PlainDelay {
  @delays.first_where(it => it.id == traveler.delay_id) else panic("they have no delay")
}

fn PlainLog.lists(self, delay_id: Str, name: Str) -> Bool {
  @travelers.any(it => it.delay_id == delay_id and it.name.equals_no_case_ascii(name))
}

// How each flight that's like this live one ended, by its id.
fn PlainLog.compared_with(self, delay: PlainDelay) -> List<(Text, Ending)> {
  var found = List<(Text, Ending)>()
  for past in @delays {
    step = past.steps.get(delay.steps.size - 1) else continue
    if @counts_as(step.cause) != @counts_as(delay.latest().cause) { continue }
    match past.end {
      :live => {}
      :departed(left) => found.push((past.id, :left(left - step.minute)))
      :canceled => found.push((past.id, :canceled))
    }
  }

  found.sorted_by(it => it.0[..])
}

fn PlainLog.odds(self, delay: PlainDelay, deadline: Int, now: Int) -> Tally {
  overdue = now - delay.latest().minute
  var all = @compared_with(delay)
  if overdue > 0 {
    all.retain(it => not (it.1 is :left(slip) and slip < overdue))
  }

  in_time = all.count(it => it.1 is :left(slip) and delay.latest().minute + slip <= deadline)
  canceled = all.count(it => it.1 is :canceled)
  Tally { total: all.size, in_time, too_late: all.size - in_time - canceled, canceled }
}

// ## Taking an action on both

// Makes a call, which has to be accepted just if it's fair. Returns whether it was.
fn is_accepted(is_fair: Bool, call: fn() fails CallError, kind: CallErrorKind = :invalid) -> Bool {
  call() catch refusal {
    expect not is_fair and refusal.kind == kind
    return false
  }

  expect is_fair
  true
}

fn PlainLog.take_action(edit self, desk: Desk, action: Action) {
  match action {
    :open(number, nights_ago, slot, cause) => @open(desk, number, nights_ago, slot, cause)
    :open_missed(number, nights_ago, slot, cause) =>
      @open(desk, number, nights_ago, slot, cause, was_missed: true)
    :change(pick, deed) => if not @delays.is_empty() { @change(desk, pick % @delays.size, deed) }
    :tend(pick, person, errand) => @tend(desk, pick, person, errand, is_stale: false)
    :tend_from_an_old_screen(pick, person, errand) =>
      @tend(desk, pick, person, errand, is_stale: true)
    :merge_reasons(cause, into) => {
      is_fair = cause != into and not @merged_into.has(cause) and not @merged_into.has(into)
      call = Server.reasons.merge(desk.reason(cause.title), desk.reason(into.title))
      if is_accepted(is_fair, () => desk.sue.send(call)) { @merged_into[cause] = into }
    }
    :unmerge(cause) => {
      desk.sue.send(Server.reasons.unmerge(desk.reason(cause.title)))
      _ = @merged_into.swap_remove(cause)
    }
    :restart => {
      kill()
      start([])
    }
  }
}

fn PlainLog.open(
  edit self,
  desk: Desk,
  number: Number,
  nights_ago: Int,
  slot: Slot,
  cause: Cause,
  was_missed: Bool = false,
) {
  heard = desk.heard(slot.clock, cause.title, nights_ago)
  call = Server.announcements.open(entry(number.text, nights_ago), heard, was_missed)
  step = PlainStep { minute: minute(slot, nights_ago), cause }
  if @position_of(number, nights_ago, :ohare) is some(i) {
    if is_accepted(@delays[i].takes(step, was_missed), () => { _ = desk.bo.send(call) }) {
      @delays[i].hear(step)
    }
  } else {
    id = desk.ann.send(call).delay_id
    @delays.push(PlainDelay { id, numbers: [number], nights_ago, steps: [step] })
  }
}

fn PlainLog.change(edit self, desk: Desk, i: Size, deed: Deed) {
  was = copy @delays[i]
  (is_live, shown) = (was.end is :live, desk.shown(was.id))
  match deed {
    :log(slot, cause, was_missed) => {
      step = PlainStep { minute: minute(slot, was.nights_ago), cause }
      heard = desk.heard(slot.clock, cause.title, was.nights_ago)
      call = Server.announcements.log(was.id, heard, was_missed)
      if is_accepted(was.takes(step, was_missed), () => { _ = desk.bo.send(call) }) {
        @delays[i].hear(step)
      }
    }
    :log_a_day_later(slot, was_missed, is_date_confirmed) => {
      step = PlainStep { minute: minute(slot, was.nights_ago - 1), cause: :crew }
      heard = desk.heard(slot.clock, "Crew", was.nights_ago - 1)
      call = Server.announcements.log(was.id, heard, was_missed, is_date_confirmed)
      if is_accepted(was.takes(step, was_missed, is_date_confirmed), () => {
        _ = desk.bo.send(call)
      }) {
        @delays[i].hear(step)
      }
    }
    :correct_step(pick, slot, cause, kind) =>
      @correct_step(desk, i, pick % was.steps.size, slot, cause, kind)
    :remove_step(pick) => {
      position = pick % was.steps.size
      call = Server.corrections.remove_step(Seen.of(shown), shown.steps[position].promised)
      if is_accepted(is_live and was.steps.size > 1, () => desk.bo.send(call)) {
        _ = @delays[i].steps.remove(position)
      }
    }
    :correct_flight(number, nights_ago, airport) =>
      @correct_flight(desk, i, number, nights_ago, airport else was.airport)
    :correct_airport(airport) => @correct_flight(desk, i, was.numbers[0], was.nights_ago, airport)
    :finish(departure, is_confirmed) => {
      end: PlainEnd = if departure is some(slot) {
        :departed(minute(slot, was.nights_ago))
      } else {
        :canceled
      }

      call = if departure is some(slot) {
        Server.outcomes.record_departure(was.id, at(slot.clock, was.nights_ago), is_confirmed)
      } else {
        Server.outcomes.record_cancellation(was.id)
      }

      is_early = end is :departed(left) and was.latest().minute - left > 30
      is_fair = if is_live { is_confirmed or not is_early } else { was.end == end }
      if is_accepted(is_fair, () => desk.ann.send(call)) { @delays[i].end = end }
    }
    :reopen => {
      desk.sue.send(Server.outcomes.reopen(Seen.of(shown)))
      @delays[i].end = :live
    }
    :add_traveler(slot) => {
      @traveler_count += 1
      name: TravelerName = "T{@traveler_count}"
      call = Server.travelers.add(was.id, name, "", at(slot.clock, was.nights_ago))
      if is_accepted(was.end is not :departed(_), () => desk.bo.send(call)) {
        (id, deadline) = (named(desk, was.id, name).id, minute(slot, was.nights_ago))
        @travelers.push(PlainTraveler { id, delay_id: was.id, name, deadline })
      }
    }
    :absorb(pick, kind) => @merge(desk, i, pick % @delays.size, kind)
    :delete => {
      desk.sue.send(Server.corrections.delete(deletion(desk, was.id)))
      _ = @delays.remove(i)
      @travelers.retain(it => it.delay_id != was.id)
    }
  }
}

fn PlainLog.correct_step(
  edit self,
  desk: Desk,
  i: Size,
  position: Size,
  slot: Slot,
  cause: Cause,
  kind: CorrectionKind?,
) {
  was = copy @delays[i]
  (shown, last_night) = (desk.shown(was.id), was.airport.last_night)
  wrong = shown.steps[position]
  change = Edit.of(
    Announcement {
      promised: shown.flight.clock().wall_time(wrong.promised),
      reason_id: wrong.reason.id,
    },
    desk.heard(slot.clock, cause.title, was.nights_ago),
  )

  is_latest = position == was.steps.size - 1
  overtaken =
    was.steps[..position].filter(it => is_latest and it.minute > minute(slot, was.nights_ago))
  gone = if kind == :brought_forward { overtaken } else { [] }
  call = Server.corrections.correct_step(
    was.id,
    wrong.promised,
    change,
    kind,
    overtaken.map(it => Minute(last_night + it.minute)),
  )
  earlier_events = desk.bo.send(Server.history.list(was.id)).size
  var told = ""
  is_fair = was.end is :live and (overtaken.is_empty() or kind is not none)
  if is_accepted(is_fair, () => { told = desk.bo.send(call).reason_id }) {
    // If the agent leaves the reason as it's shown, the step keeps the one that was stated.
    stated = @delays[i].steps.remove(position).cause
    @delays[i].steps.retain(it => not gone.has(it))
    @delays[i].hear(PlainStep {
      minute: minute(slot, was.nights_ago),
      cause: if cause == @counts_as(stated) { stated } else { cause },
    })

    // The agent and the history are given the reason that now stands for that time.
    standing = @delays[i].steps.first_where(it => it.minute == minute(slot, was.nights_ago))
    title = @counts_as(standing?.cause else panic("it was just heard")).title
    events = desk.bo.send(Server.history.list(was.id))
    expect told == desk.reason(title)
    (correction, removed) = events[0].deed.cut_text(", and removed ")
    expect events.size == earlier_events or correction.ends_with("for {title}")
    for step in gone {
      named =
        "{shown.flight.time_text(last_night + step.minute)} for {@counts_as(step.cause).title}"
      expect removed?.contains(named) == true
    }
  }
}

fn PlainLog.correct_flight(
  edit self,
  desk: Desk,
  i: Size,
  number: Number,
  nights_ago: Int,
  airport: Airport,
) {
  was = copy @delays[i]
  var numbers = copy was.numbers
  if numbers.find(number) is some(position) {
    numbers.swap(0, position)
  } else {
    numbers[0] = number
  }

  is_fair = was.end is :live
    and was.steps[0].minute > -1440 * nights_ago
    and numbers.all(it => (@position_of(it, nights_ago, airport) else i) == i)
  change = correction(desk, was.id, it => {
    (it.number, it.scheduled) = (number.text, at("22:00", nights_ago))
    (it.origin, it.zone) = (airport.code, airport.zone)
  })

  call = Server.corrections.correct_flight(was.id, change)
  if not is_accepted(is_fair, () => { _ = desk.bo.send(call) }) { return }
  @delays[i] = PlainDelay { ..was, numbers, nights_ago, airport }
  for edit traveler in @travelers {
    if traveler.delay_id == was.id and airport.last_night != was.airport.last_night {
      traveler.earlier = Version { id: traveler.id, revision: traveler.trail.size }
      traveler.trail.push(:bo)
    }
  }
}

fn PlainLog.merge(edit self, desk: Desk, i: Size, other: Size, kind: NumberKind?) {
  (kept, duplicate) = (copy @delays[i], copy @delays[other])

  // Two delays on one night never share a number, so the supervisor always has to answer.
  is_fair = i != other
    and kind is not none
    and kept.nights_ago == duplicate.nights_ago
    and kept.airport == duplicate.airport
    and (kept.end is :live or duplicate.end is :live or kept.end == duplicate.end)
  call = Server.duplicates.merge(pair(desk, kept.id, duplicate.id), kind)
  if is_accepted(is_fair, () => desk.sue.send(call)) {
    for step in duplicate.steps { @delays[i].hear(step) }
    @delays[i].numbers += duplicate.numbers[if kind == :mistyped { 1 } else { 0 }..]
    for edit traveler in @travelers {
      if traveler.delay_id == duplicate.id { traveler.delay_id = kept.id }
    }

    if kept.end is :live { @delays[i].end = duplicate.end }
    _ = @delays.remove(other)
  }
}

fn PlainLog.tend(
  edit self,
  desk: Desk,
  pick: Pick,
  person: Person,
  errand: Errand,
  is_stale: Bool,
) {
  if @travelers.is_empty() { return }
  i = pick % @travelers.size
  was = copy @travelers[i]
  current = (desk.bo.send(Server.call_list.one(was.id)) else panic("they're lost")).traveler.version
  seen = if is_stale { was.earlier else current } else { current }

  // Taking one's own traveler again is harmless, whatever the screen showed.
  is_own = was.handler == person
  is_current = seen == current or (errand is :take_charge(_) and is_own)
  is_allowed = match errand {
    :take_charge(_) | :undo_settling => true
    :hand_back => is_own
    else => is_own or was.handler is none or person is :sue
  }

  after = @after_errand(was, person, errand)
  client = match person {
    :ann => desk.ann
    :bo => desk.bo
    :sue => desk.sue
  }

  is_fair = is_current and is_allowed and after is not none
  kind: CallErrorKind = if is_current and not is_allowed { :forbidden } else { :invalid }
  if not is_accepted(is_fair, () => @send_errand(client, was, Seen.of(seen), errand), kind) {
    return
  }

  if errand is :remove {
    _ = @travelers.remove(i)
  } else if after is some(changed) and changed != was {
    @travelers[i] = PlainTraveler { ..changed, trail: was.trail + [person], earlier: current }
  }
}

// Returns none if nobody could do that to them.
fn PlainLog.after_errand(
  self,
  was: PlainTraveler,
  person: Person,
  errand: Errand,
) -> PlainTraveler? {
  match errand {
    :hand_back => PlainTraveler { ..was, handler: none }
    :undo_settling if was.is_settled => PlainTraveler { ..was, handler: none, is_settled: false }
    :undo_settling | :remove => was
    _ if was.is_settled => none
    :take_charge(is_takeover) => {
      if (was.handler else person) != person and not is_takeover { return none }
      PlainTraveler { ..was, handler: person }
    }
    :rename(name) => {
      is_new = not name.text.equals_no_case_ascii(was.name)
      if is_new and @lists(was.delay_id, name.text) { return none }
      PlainTraveler { ..was, name: name.text }
    }
    :change_deadline(slot) => PlainTraveler {
      ..was,
      deadline: minute(slot, @delay_of(was).nights_ago),
    }
    :move(pick, slot) => {
      to = @delays[pick % @delays.size]
      if to.end is not :live or @lists(to.id, was.name) { return none }
      PlainTraveler { ..was, delay_id: to.id, deadline: minute(slot, to.nights_ago) }
    }
    :settle => PlainTraveler { ..was, is_settled: true }
  }
}

fn PlainLog.send_errand(
  self,
  client: TestClient,
  was: PlainTraveler,
  seen: Seen<Version>,
  errand: Errand,
) {
  airport = @delay_of(was).airport
  deadline = AirportClock(airport.zone).wall_time(airport.last_night + was.deadline)
  details = Details { name: was.name, note: "", deadline }
  match errand {
    :take_charge(is_takeover) => client.send(Server.handling.take_charge(seen, is_takeover))
    :hand_back => client.send(Server.handling.hand_back(seen))
    :rename(name) => _ = client.send(Server.travelers.update(seen, Edit.of(details, Details {
      ..details,
      name: name.text,
    })))
    :change_deadline(slot) => {
      typed = Details { ..details, deadline: at(slot.clock, @delay_of(was).nights_ago) }
      _ = client.send(Server.travelers.update(seen, Edit.of(details, typed)))
    }
    :move(pick, slot) => {
      to = @delays[pick % @delays.size]
      client.send(Server.travelers.move(seen, to.id, at(slot.clock, to.nights_ago)))
    }
    :settle => _ = client.send(Server.settling.settle(seen, :not_traveling))
    :undo_settling => client.send(Server.settling.undo(seen))
    :remove => client.send(Server.travelers.remove(seen))
  }
}

// ## Comparing them

fn PlainLog.expect_the_board(self, desk: Desk) {
  (board, live) = (desk.bo.send(Server.delays.board()), @delays.filter(it => it.end is :live))
  expect board.size == live.size
  for delay in live {
    row = board.first_where(it => it.delay.id == delay.id) else panic("it isn't on the board")
    promised = row.delay.steps[row.delay.steps.size - 1].promised
    last_night = delay.airport.last_night
    waiting = @travelers.filter(it => it.delay_id == delay.id and not it.is_settled)

    // The page makes these counts from the row, at whatever time it is.
    for now in Slot.all.map(slot => minute(slot, delay.nights_ago)) {
      expect odds_by(row.endings, promised, none, last_night + now)
        == @odds(delay, max(delay.latest().minute, now) + 60, now)
      expect row.travelers.map(it => odds_by(row.endings, promised, it.deadline, last_night + now))
        == waiting.map(it => it.deadline).sorted().map(it => @odds(delay, it, now))
    }
  }
}

fn PlainLog.expect_the_calls(self, desk: Desk) {
  to_call = @travelers.filter(it => {
    not it.is_settled and not (@delay_of(it).end is :departed(left) and left <= it.deadline)
  })

  listed = desk.ann.send(Server.call_list.list()).sorted_by(it => it.traveler.id[..])
  expect listed.map(it => (it.traveler.id, it.delay.id, it.traveler.name, it.traveler.is_mine))
    == to_call.map(it => (it.id, it.delay_id, Text(it.name), it.handler == :ann))
  expect desk.ann.send(Server.call_list.stakes()).map(it => Int(it.deadline)).sorted()
    == to_call.map(it => @delay_of(it).airport.last_night + it.deadline).sorted()
}

fn PlainLog.expect_each_delay(self, desk: Desk) {
  for delay in @delays {
    (shown, last_night) = (desk.shown(delay.id), delay.airport.last_night)
    expect shown.flight.number == delay.numbers[0].text
    expect shown.flight.origin == delay.airport.code and shown.flight.zone == delay.airport.zone
    expect shown.flight.scheduled == last_night - 1440 * delay.nights_ago
    expect shown.other_numbers.sorted() == delay.numbers[1..].map(it => Text(it.text)).sorted()
    expect shown.steps.map(it => (it.promised - last_night, it.reason.name))
      == delay.steps.map(it => (it.minute, Text(@counts_as(it.cause).title)))
    expect delay.end == match shown.outcome {
      none => :live
      some(:departed(left)) => :departed(left - last_night)
      some(:canceled) => :canceled
    }

    listed = desk.bo.send(Server.travelers.list(delay.id))
    own = @travelers.filter(it => it.delay_id == delay.id).sorted_by(it => it.deadline)
    expect listed.map(
      it => (it.id, it.deadline - last_night, it.handler, it.settlement is not none)
    )
      == own.map(
        it => (it.id, it.deadline, it.handler.map(person => Text(person.name)), it.is_settled)
      )
    for traveler in own {
      events = desk.bo.send(Server.trail.list(traveler.id)) else panic("they're lost")
      expect events.reversed().map(it => it.agent) == traveler.trail.map(it => Text(it.name))
      expect desk.bo.send(Server.history.list(delay.id))
        .all(it => not it.deed.contains(traveler.name))
    }

    compared = desk.bo.send(Server.delays.comparisons(delay.id)).map(it => (it.id, it.ending))
    expect compared.sorted_by(it => it.0[..])
      == if delay.end is :live { @compared_with(delay) } else { [] }
  }
}

// A reason that stands alone has all the steps that count under it, and a merged one has its own.
fn PlainLog.expect_the_reasons(self, desk: Desk) {
  listed = desk.sue.send(Server.reasons.list())
  steps = @delays.flat_map(it => it.steps)
  for cause in Cause.all {
    expect listed.first_where(it => it.id == desk.reason(cause.title))?.step_count
      == steps.count(it => it.cause == cause or @counts_as(it.cause) == cause)
  }
}

// This gives the generated actions something to work on: three finished flights, and two live ones
// that each have a traveler. The last is a merged codeshare.
const first_actions: List<Action> = [
  :open(:united, 1, :first, :crew),
  :open(:united, 1, :second, :weather),
  :change(0, :finish(:fourth, is_confirmed: false)),
  :open(:lufthansa, 1, :first, :weather),
  :change(1, :finish(none, is_confirmed: false)),
  :open(:delta, 1, :first, :maintenance),
  :change(2, :finish(:third, is_confirmed: false)),
  :open(:united, 0, :second, :crew),
  :change(3, :add_traveler(:fifth)),
  :open(:iberia, 0, :first, :weather),
  :open(:delta, 0, :first, :crew),
  :change(5, :add_traveler(:second)),
  :change(4, :absorb(5, :codeshare)),
]

fn expect_agreement(actions: [Action]) {
  at_desk(desk => {
    var log = PlainLog {}
    for action in first_actions { log.take_action(desk, action) }
    for action in actions {
      log.take_action(desk, action)
      log.expect_the_board(desk)
      log.expect_the_calls(desk)
    }

    log.expect_each_delay(desk)
    log.expect_the_reasons(desk)
  })
}

type Actions = List<Action> where it.size <= 40

test "the server agrees with a plain list of delays" (actions: Actions) with scenarios {
  set_time_limit(5m)
  expect_agreement(actions)
}

// These are mostly about the travelers, so that one of them goes through many changes.
type Errands = List<(Pick, Person, Errand, Action?)> where it.size <= 25

test "it agrees on whatever is done to the travelers" (errands: Errands) with scenarios {
  set_time_limit(5m)
  expect_agreement(errands.flat_map(((pick, person, errand, other)) => {
    tending: List<Action> = [:tend(pick, person, errand)]
    if other is some(action) { tending + [action] } else { tending }
  }))
}

test "it agrees as a chain of merged reasons is made, and undone in the middle" with scenarios {
  expect_agreement([
    :merge_reasons(:crew, :weather),
    :merge_reasons(:weather, :maintenance),
    :restart,
    :unmerge(:weather),
    :merge_reasons(:maintenance, :weather),
    :unmerge(:crew),
  ])
}

test "it agrees on every correction of a delay's second step" with scenarios {
  set_time_limit(120s)
  slot = Slot.all[each(0..Slot.all.size)]
  cause = each(Cause.crew, Cause.weather, Cause.maintenance)
  expect_agreement([
    :change(3, :log(:fourth, :weather, was_missed: false)),
    :change(3, :correct_step(1, slot, cause, :mistyped)),
  ])
}

test "it agrees on each answer about a correction of the latest of three steps, or the one before"
    with scenarios {
  set_time_limit(120s)
  slot = Slot.all[each(0..Slot.all.size)]
  kind = each(none, some(CorrectionKind.mistyped), some(CorrectionKind.brought_forward))
  expect_agreement([
    :change(3, :log(:third, :weather, was_missed: false)),
    :change(3, :log(:fifth, :crew, was_missed: false)),
    :change(3, :correct_step(each(1, 2), slot, :crew, kind)),
  ])
}

test "it agrees on each answer about a duplicate that has a codeshare of its own" with scenarios {
  set_time_limit(120s)
  expect_agreement([
    :change(3, :absorb(4, each(none, some(NumberKind.codeshare), some(NumberKind.mistyped)))),
    :open(:iberia, 0, :fourth, :crew),
    :open(:delta, 0, :fifth, :crew),
  ])
}

test "it agrees on a correction that only restates a reason that has been merged" with scenarios {
  expect_agreement([
    :open_missed(:iberia, 0, :fourth, :weather),
    :merge_reasons(:weather, :crew),
    :change(4, :correct_step(1, :fourth, :weather, none)),
  ])
}

test "it agrees as a merged delay goes from any airport to any other, and its number is logged afresh"
    with scenarios {
  set_time_limit(120s)
  (first, second) = (Airport.all[each(0..Airport.all.size)], Airport.all[each(0..Airport.all.size)])
  expect_agreement([
    :tend(1, :ann, :take_charge(is_takeover: false)),
    :change(4, :correct_airport(first)),
    :tend_from_an_old_screen(1, :ann, :settle),
    :open(:delta, 0, :fourth, :crew),
    :change(4, :correct_airport(second)),
    :change(3, :absorb(4, :codeshare)),
    :tend(0, :bo, :move(4, :fourth)),
    :restart,
  ])
}
