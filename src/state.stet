// What the server saves, and the rules that it follows. Rows are held in memory, and each change is
// synced to a log on disk before the reply is sent.
import time { Date }
import tzdata
import server/members
import server/private_rows { Private }
import server/saved_state { Tx }
import server/store
import ../share/weekdays
import ./calendar { Calendar }
import ./roles { Role }
import ./rows { Choice, Drum, Entry, Name, Reason, Restaurant, Run, Settings, load_of }

pub data DrumIndexes { restaurant: store.Index<Text> }

pub DrumIndexes is store.Indexes<Text, Private<Drum>> {
  fn add_keys(edit self, _id: Text, stored: Private<Drum>) { @restaurant.add(stored.owner) }
}

// The first three are by drum and day. Only `history` and `reports` have the entries that are
// struck out.
pub data EntryIndexes {
  history: store.Index<(Text, Date)>,
  pickups: store.Index<(Text, Date)>,
  levels: store.Index<(Text, Date)>,
  pickups_by_day: store.Index<Date>,
  by_day: store.Index<Date>,
  // levels, by author, drum and the day they were entered
  reports: store.Index<(Text, Text, Date)>,
}

pub EntryIndexes is store.Indexes<Text, Private<Entry>> {
  fn add_keys(edit self, _id: Text, stored: Private<Entry>) {
    Entry { drum_id, day, measure, author_id, struck_by, entered_on } =
      copy stored.read_for_index(@history)
    @history.add((drum_id, day))
    if measure is :level(_) and entered_on is some(date) {
      @reports.add((author_id, drum_id, date))
    }

    if struck_by is not none { return }
    @by_day.add(day)
    match measure {
      :pickup(_, _) => {
        @pickups.add_unique((drum_id, day))  // so that none is counted twice
        @pickups_by_day.add(day)
      }
      :level(_) => @levels.add((drum_id, day))
    }
  }
}

// A private row's owner is a restaurant's id. access.stet says who may look inside.
pub type State {
  pub settings: Settings = Settings {},
  pub calendar: Calendar = Calendar {},

  // By user id. Show these to others, and not email addresses.
  pub names: store.Table<Text, Name> = store.Table(),
  pub restaurants: store.Table<Text, Private<Restaurant>> = store.Table(),
  pub drums: store.Table<Text, Private<Drum>, store.InMemory, DrumIndexes> = store.Table(),
  pub entries: store.Table<Text, Private<Entry>, store.InMemory, EntryIndexes> = store.Table(),

  // When each manager was added, by their id and their restaurant's.
  pub managers: store.Table<(Text, Text), Moment> = store.Table(),

  pub runs: store.Table<Date, Run> = store.Table(),

  // These two are by day and drum.
  pub choices: store.Table<(Date, Text), Choice> = store.Table(),
  pub skips: store.Table<(Date, Text), Reason> = store.Table(),
}

pub State is store.Tables

pub fn State.today(self, now: Moment) -> Date { date_in(@settings.zone, now) }

pub fn State.list_day(self, now: Moment) -> Date { @calendar.list_day(@today(now)) }

fn date_in(zone: Str, now: Moment) -> Date {
  tzdata.load(zone)?.to_local(now).date else panic("a zone is only saved if it's known")
}

pub fn State.has_pickup_since(self, drum_id: Str, day: Date) -> Bool {
  @entries.all_by(it => it.pickups).under(drum_id).from((drum_id, day)).limit(1).count() > 0
}

// The latest date of any level or pickup that isn't struck out, if that's after `day`.
pub fn State.last_entry_after(self, day: Date) -> Date? {
  for row in @entries.all_by(it => it.by_day).after(day).reversed() { return row.walk_key() }
  none
}

pub const max_reports_a_day = 20

pub fn State.reports_entered(self, author_id: Text, drum_id: Text, day: Date) -> Size {
  @entries.count_by(it => it.reports, (author_id, drum_id, day))
}

// Whether the drum is on that day's run, and its stop is still to come.
pub fn State.awaits_truck(self, drum_id: Str, day: Date) -> Bool {
  claim result
    == (stops_at(@runs.row(day), drum_id)
      and @skips.row((day, drum_id)) is none
      and not @has_pickup_since(drum_id, day))

  is_listed = @runs.read(day, run => run.stops.any(stop => stop.drum_id == drum_id)) else false
  is_listed and not @skips.has((day, drum_id)) and not @has_pickup_since(drum_id, day)
}

pub spec fn stops_at(run: Run?, drum_id: Text) -> Bool {
  run is some(sent) and any stop in sent.stops { stop.drum_id == drum_id }
}

pub spec fn State.restaurant_row(self, id: Text) -> Restaurant? {
  stored = try @restaurants.row(id)
  stored.read(private_rows.read_as(stored.owner))
}

// Whether a list has been sent for that day with one of the restaurant's drums.
pub fn State.has_stop_at(self, restaurant_id: Str, day: Date) -> Bool {
  claim result
    == (@runs.row(day) is some(sent)
      and any stop in sent.stops { @drums.row(stop.drum_id)?.owner == restaurant_id })

  run = @runs.get(day) else return false
  run.stops.any(stop => @drums.get(stop.drum_id)?.owner == restaurant_id)
}

// Time zones differ by up to 26 hours, so a change of zone can cross more than one day.
pub fn State.has_run_between(self, after: Date, through: Date) -> Bool {
  claim result == any day: Date { after < day <= through and @runs.row(day) is not none }

  for number in after.day_number() + 1..=through.day_number() {
    invariant every day: Date {
      if after < day and day.day_number() < number { @runs.row(day) is none }
    }

    if @runs.has(Date.from_day_number(number)) { return true }
  }

  false
}

pub fn State.next_run_fits(self, now: Moment) -> Bool {
  run = @runs.get(@list_day(now)) else return true
  load_of(run.stops) <= @settings.truck_size
}

// The drivers go by the size that's saved with their list.
fn State.next_run_has_the_truck(self, now: Moment) -> Bool {
  run = @runs.get(@list_day(now)) else return true
  run.truck_size == @settings.truck_size
}

pub const database = saved_state.Database<State>.new()

// Users sign in with an email address that they've shown is theirs. Their session is in a cookie.
pub const store_options: saved_state.Options = saved_state.Options {
  members: members.Options {
    token_transport: :cookie,
    names: :confirmed_emails,
    // So that an admin who leaves can be removed by another. Any admin can then demote or disable
    // the rest.
    top_role: Role.admin.rank(),
  },
}

pub State is saved_state.Stored {
  keeps_members = true
  keeps_jobs = true
  staff_role = Role.dispatcher.rank()  // The lowest rank for an export that takes `Staff`.

  // This runs after every change, whichever mutation, job or sign-up made it. If a rule is broken,
  // nothing is saved. state.tests breaks each one on purpose.
  fn rules(before: State, after: State, edit tx: Tx) {
    // A new table won't compile until it's listed here. Give it a rule in one of the groups below.
    State {
      settings: _,
      calendar: _,
      names: _,
      restaurants: _,
      drums: _,
      entries: _,
      managers: _,
      choices: _,
      runs: _,
      skips,
    } = after

    today = after.today(tx.now)
    list_day = after.calendar.list_day(today)
    rules_on_the_setup(before, after, edit tx)
    rules_on_entries(before, after, edit tx, today)
    rules_on_moving_the_day(before, after, edit tx, today, list_day)
    rules_on_lists(before, after, edit tx, list_day)

    // One rule has to stay here. Only a function with a `proved require` of its own passes on those
    // of its helpers, to be proved of each mutation.
    may_skip = is_by_crew(tx) or skips.all_changes(before.skips, (_, _, _) => false)
    kept_skips = tx.keeps_rule("only the crew skip a stop", may_skip)
    proved require kept_skips
  }
}

fn is_by_dispatcher(tx: Tx) -> Bool { tx.role >= Role.dispatcher.rank() }

fn is_by_crew(tx: Tx) -> Bool { tx.role >= Role.driver.rank() }

// ## Rules on the setup

fn rules_on_the_setup(before: State, after: State, edit tx: Tx) {
  State { settings, calendar, names, restaurants, drums, managers, .. } = after

  only_own_name = names.all_changes(before.names, (member_id, _, _) => member_id == tx.user_id)
  tx.guard_rule(
    "only a dispatcher can set someone else's name",
    only_own_name or is_by_dispatcher(tx),
  )

  is_setup_unchanged = settings == before.settings
    and calendar == before.calendar
    and restaurants.all_changes(before.restaurants, (_, _, _) => false)
    and drums.all_changes(before.drums, (_, _, _) => false)
    and managers.all_changes(before.managers, (_, _, _) => false)
  kept_setup =
    tx.keeps_rule("only a dispatcher changes the setup", is_by_dispatcher(tx) or is_setup_unchanged)
  proved require kept_setup

  // If a drum could move, its history would go with it to another restaurant's managers.
  drums_stay = drums.all_changes(before.drums, (_, old_drum, new_drum) => {
    old_drum is none or old_drum?.owner == new_drum?.owner
  })

  kept_drums = tx.keeps_rule("a drum stays with its restaurant", drums_stay)
  proved require kept_drums

  // Drums are found by way of their restaurants, so one without a restaurant would be on no list.
  are_placed = restaurants.all_changes(before.restaurants, (id, _, new_row) => new_row?.owner == id)
    and drums.all_new_values(before.drums, stored => stored.owner, id => restaurants.has(id))
  kept_places = tx.keeps_rule("a drum's restaurant exists, and is never removed", are_placed)
  proved require kept_places

  are_reachable = restaurants.all_changes(before.restaurants, (_, _, new_row) => {
    has_weekday(calendar, new_row else return true)
  })
    and (calendar.working_days == before.calendar.working_days
      or restaurants.all().values().all(stored => has_weekday(calendar, stored)))
  kept_weekday = tx.keeps_rule("every restaurant has a weekday to be called on", are_reachable)
  proved require kept_weekday
}

pub fn has_weekday(calendar: Calendar, stored: Private<Restaurant>) -> Bool {
  restaurant = stored.read(private_rows.read_as(stored.owner)) else return false
  calendar.has_weekday_for(restaurant.closed_on)
}

// ## Rules on entries

fn rules_on_entries(before: State, after: State, edit tx: Tx, today: Date) {
  are_genuine = after.entries.all_changes(before.entries, (_, old_row, new_row) => {
    old_row is not none or (new_row is some(stored) and is_genuine(after, tx, today, stored))
  })

  kept_genuine =
    tx.keeps_rule("an entry is its author's to make, and its day has come", are_genuine)
  proved require kept_genuine

  are_few = is_by_crew(tx) or after.entries.all_changes(before.entries, (_, old_row, new_row) => {
    old_row is not none or (new_row is some(stored) and is_within_limit(after, today, stored))
  })

  kept_limit = tx.keeps_rule("a manager's reports for a drum are limited each day", are_few)
  proved require kept_limit

  only_struck = after.entries.all_changes(before.entries, (_, old_row, new_row) => {
    is_struck_out(tx, old_row else return true, new_row)
  })

  kept_history =
    tx.keeps_rule("history is only struck out, by its author or a dispatcher", only_struck)
  proved require kept_history
}

// A manager may only add a level, and only at their own restaurant.
pub fn is_genuine(db: State, tx: Tx, today: Date, stored: Private<Entry>) -> Bool {
  entry = stored.read(private_rows.read_as(stored.owner)) else return false
  is_own_level = entry.measure is :level(_) and db.managers.has((tx.user_id, stored.owner))
  (is_own_level or is_by_crew(tx))
    and entry.author_id == tx.user_id
    and db.drums.get(entry.drum_id)?.owner == stored.owner
    and entry.day <= today
    and entry.entered_on == today
}

fn is_within_limit(db: State, today: Date, stored: Private<Entry>) -> Bool {
  entry = stored.read(private_rows.read_as(stored.owner)) else return false
  db.reports_entered(entry.author_id, entry.drum_id, today) <= max_reports_a_day
}

// Whether the only difference is that someone who may has struck the entry out, in their own name.
fn is_struck_out(tx: Tx, stored: Private<Entry>, new_row: Private<Entry>?) -> Bool {
  entry = stored.read(private_rows.read_as(stored.owner)) else return false
  (is_by_dispatcher(tx) or entry.author_id == tx.user_id)
    and entry.struck_by is none
    and new_row == Private(stored.owner, Entry { ..entry, struck_by: tx.user_id })
}

// ## Rules on moving the day
// A change of time zone can move today, and that or a change to the calendar can move the list's
// day.

fn rules_on_moving_the_day(before: State, after: State, edit tx: Tx, today: Date, list_day: Date) {
  old_today = before.today(tx.now)

  // The rules on lists only look at the next one, so no change may make it another day's.
  old_list_day = before.calendar.list_day(old_today)
  sent_list_is_still_next =
    (old_today == today and old_list_day == list_day) or not before.runs.has(old_list_day)
  kept_list_day =
    tx.keeps_rule("a list that's sent stays the next until its day begins", sent_list_is_still_next)
  proved require kept_list_day

  no_run_is_reopened = not before.has_run_between(today, old_today)
  kept_runs_begun =
    tx.keeps_rule("a run whose day has come is never to come again", no_run_is_reopened)
  proved require kept_runs_begun

  // An entry that was left in the future would overrule those that are made after it.
  no_entry_is_left_ahead = today >= old_today or after.last_entry_after(today) is none
  kept_entry_days = tx.keeps_rule("an entry's day is never to come again", no_entry_is_left_ahead)
  proved require kept_entry_days
}

// ## Rules on lists

fn rules_on_lists(before: State, after: State, edit tx: Tx, list_day: Date) {
  State { settings, restaurants, choices, runs, .. } = after

  is_list_unchanged = choices.all_changes(before.choices, (_, _, _) => false)
    and runs.all_changes(before.runs, (_, _, _) => false)
  kept_list =
    tx.keeps_rule("only a dispatcher changes a list", is_by_dispatcher(tx) or is_list_unchanged)
  proved require kept_list

  only_the_next = runs.all_changes(before.runs, (day, _, _) => day == list_day)
  kept_runs = tx.keeps_rule("only the next list is sent or taken back", only_the_next)
  proved require kept_runs

  lists_fit = runs.all_new_values(
    before.runs,
    run => load_of(run.stops),
    load => load <= settings.truck_size,
  ) and (settings == before.settings or after.next_run_fits(tx.now))
  kept_capacity = tx.keeps_rule("a list that's sent fits in the truck", lists_fit)
  proved require kept_capacity

  is_same_truck = runs.all_new_values(
    before.runs,
    run => run.truck_size,
    size => size == settings.truck_size,
  ) and (settings == before.settings or after.next_run_has_the_truck(tx.now))
  kept_truck = tx.keeps_rule("the next list is for the truck in the settings", is_same_truck)
  proved require kept_truck

  doors_are_open = runs.all_new_values(
    before.runs,
    run => run.stops,
    stops => stops.all(stop => is_door_open(after, stop.drum_id, list_day)),
  )
    and restaurants.all_changes(before.restaurants, (id, old_row, new_row) => {
      old_row is none or is_open(new_row, list_day) or not after.has_stop_at(id, list_day)
    })

  kept_doors = tx.keeps_rule("a list that's sent has no closed restaurant", doors_are_open)
  proved require kept_doors
}

fn is_door_open(db: State, drum_id: Str, day: Date) -> Bool {
  drum = db.drums.get(drum_id) else return false
  is_open(db.restaurants.get(drum.owner), day)
}

pub fn is_open(row: Private<Restaurant>?, day: Date) -> Bool {
  stored = row else return false
  restaurant = stored.read(private_rows.read_as(stored.owner)) else return false
  not restaurant.closed_on.has(weekdays.of(day))
}
