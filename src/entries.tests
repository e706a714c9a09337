// Three foremen keep a disorderly log, drawn from a seed. Each test here says what
// no entry may do, whatever came before it.
import json { Json }
import keys
import random
import server/scenarios { Reply }
import server/test_db
import ./scenes { Crew, Person, manager }
import ./times { moment, on_the_hour }

with scenarios
with Keys, KeyChecks = scenes.server_keys()

type Kind = check_in | past_stint | check_out | bin | correct_start | correct_end | reopen | remove

// Each kind uses the fields that it needs.
data Entry {
  kind: Kind,
  crew: Crew,
  pickers: List<Person>,
  block_id: Int,
  hour: Int,
  stint_id: Int,
}

data Stint is Json {
  id: Int,
  picker_id: Int,
  started_at: Moment,
  ended_at: Moment?,
  crew_id: Int = 0,
}

data Stints is Json { items: List<Stint> }

data Day { crews: List<Crew>, pickers: List<Person>, blocks: List<Int> }

// Every crew's stints, in the order that they were logged.
fn Day.stints(self) -> List<Stint> {
  var all = List<Stint>()
  for crew in @crews {
    for stint in json.decode<Stints>(crew.stints().body).items {
      all.push(Stint { ..stint, crew_id: crew.id })
    }
  }

  all.sorted_by(stint => stint.id)
}

fn Entry.send(self) -> Reply {
  match @kind {
    :check_in => @crew.check_in(@pickers, @block_id, on_the_hour(@hour))
    :past_stint => @crew.check_in(@pickers, @block_id, on_the_hour(@hour), on_the_hour(@hour + 1))
    :check_out => @crew.check_out(on_the_hour(@hour))
    :bin => @crew.fill(@block_id, on_the_hour(@hour + 1))
    :correct_start => @crew.correct(@stint_id, "started_at", on_the_hour(@hour))
    :correct_end => @crew.correct(@stint_id, "ended_at", on_the_hour(@hour))
    :reopen => @crew.reopen(@stint_id)
    :remove => @crew.remove_stint(@stint_id)
  }
}

const common_kinds: List<Kind> = [:check_in, :check_in, :check_in, :check_in, :correct_end, :remove]

// Times are on the hour, so they often coincide. Most kinds are aimed at a recent stint, since few
// would be accepted otherwise.
fn Day.draw_entry(self, edit rng: random.Rng, earliest_hour: Int) -> Entry {
  kinds = common_kinds + Kind.all
  var pickers = copy @pickers
  rng.shuffle(edit pickers)
  var entry = Entry {
    kind: kinds[rng.below(kinds.size)],
    crew: @crews[rng.below(@crews.size)],
    pickers: pickers[..1 + rng.below(3)],
    block_id: @blocks[rng.below(@blocks.size)],
    hour: earliest_hour + rng.below(5),
    stint_id: 0,
  }

  if entry.kind is :check_in | :past_stint { return entry }

  stints = @stints()
  stint = rng.choice(stints.last_items(6)) else return entry
  entry.stint_id = stint.id
  entry.crew = @crews.first_where(crew => crew.id == stint.crew_id) else panic("it's one of these")
  if entry.kind is :check_out | :correct_end {
    entry.hour = (stint.started_at - moment(on_the_hour(0))).seconds() / 3600 + 1
  }

  entry
}

// A log takes about two seconds, so there are only this many. Raise it for a longer search.
type Seed = u64 where it < 24

// Calls `step` with each entry, for it to send. Times drift forwards, so many entries are late.
fn for_each_entry(seed: Seed, step: fn(Day, Entry)) {
  scenes.with_vineyard(v => {
    day = Day {
      crews: [v.red, v.blue, scenes.add_crew("Green")],
      pickers: [v.ana, v.beto, v.caro, scenes.hire("Dani")],
      blocks: [v.north, v.south],
    }

    var rng = random.new(seed)
    for count in 0..100 { step(day, day.draw_entry(edit rng, count / 6)) }
  })
}

// Returns a picker's id and a bin's for each share on the sheets, apart from those of this crew's
// bins.
fn Day.shares_outside(self, crew: Crew) -> Set<(Int, Int)> {
  bins = crew.bins()
  own = List.filled_by(bins.int_at("items.size"), i => bins.int_at("items.{i}.id"))
  var shares = Set<(Int, Int)>()
  for picker in @pickers {
    pay = picker.pay()
    if pay.int_at("days.size") == 0 { continue }
    for i in 0..pay.int_at("days.0.shares.size") {
      bin_id = pay.int_at("days.0.shares.{i}.bin_id")
      if not own.has(bin_id) { shares.add((picker.id, bin_id)) }
    }
  }

  shares
}

// Sends the entry, and expects it to take nobody off another crew's bin.
fn Day.send_sparing_bins(self, entry: Entry) {
  before = @shares_outside(entry.crew)
  reply = entry.send()
  after = @shares_outside(entry.crew)

  // A correction may put someone back on such a bin, but a check-in can't.
  expect if entry.kind is :check_in | :past_stint { after == before } else { after.has_all(before) }

  // Nor is an entry refused for that needlessly, as the manager shows by sending the same one.
  by_manager = Entry { ..copy entry, crew: entry.crew.by_manager() }
  if reply.contains("takes_bins") and by_manager.send().status() < 300 {
    expect not @shares_outside(entry.crew).has_all(before)
  }
}

test "no foreman's check-in costs anyone a share of another crew's bin" (seed: Seed) {
  set_time_limit(120s)
  for_each_entry(seed, (day, entry) => {
    if entry.kind is :check_in | :past_stint { return day.send_sparing_bins(entry) }
    _ = entry.send()
  })
}

test "no foreman's correction takes anyone off another crew's bin" (seed: Seed) {
  set_time_limit(120s)
  var rng = random.new(seed)
  for_each_entry(seed, (day, entry) => {
    if entry.kind is :correct_start | :correct_end | :reopen | :remove {
      return day.send_sparing_bins(entry)
    }

    reply = entry.send()
    if entry.kind is not :check_in or reply.status() != 201 { return }

    // Few of those have a bin at stake, so each check-in is corrected too, with bins around it.
    nearby = List.filled_by(2, _ => max(entry.hour - 2, 0) + rng.below(4)).sorted()
    for crew in day.crews { _ = crew.fill(entry.block_id, on_the_hour(nearby[1])) }
    stint_id = reply.int_at("items.0.id")
    day.send_sparing_bins(Entry { ..copy entry, kind: :correct_start, stint_id, hour: nearby[0] })
  })
}

fn saved_log() -> List<List<Text?>> {
  test_db.rows("select stint::text from stint union all select bin::text from bin order by 1")
}

test "a refused entry changes nothing" (seed: Seed) {
  set_time_limit(120s)
  for_each_entry(seed, (_, entry) => {
    before = saved_log()
    status = entry.send().status()
    expect status < 500
    if status >= 400 { expect saved_log() == before }
  })
}

fn sheets_and_costs() -> (Text, Text) {
  (
    manager().get("/pay-sheets?day=2027-02-22").body,
    manager().get("/block-costs?{scenes.february}").body,
  )
}

test "a check-in that's removed at once leaves every sheet and cost as it was" (seed: Seed) {
  set_time_limit(120s)
  for_each_entry(seed, (day, entry) => {
    if entry.kind is :check_in | :past_stint {
      before = (day.stints(), sheets_and_costs())
      reply = entry.send()
      if reply.status() != 201 { return }

      for added in json.decode<Stints>(reply.body).items {
        expect entry.crew.remove_stint(added.id).status() == 204
      }

      expect (day.stints(), sheets_and_costs()) == before
    }

    _ = entry.send()
  })
}

test "a check-in whose time is corrected at once is as if it had that time" (seed: Seed) {
  set_time_limit(120s)
  var rng = random.new(seed)
  for_each_entry(seed, (_, entry) => {
    if entry.kind is :check_in {
      (crew, picker, right_time) = (entry.crew, entry.pickers[..1], on_the_hour(entry.hour))
      direct = crew.check_in(picker, entry.block_id, right_time)
      expected = sheets_and_costs()
      if direct.status() == 201 { _ = crew.remove_stint(direct.int_at("items.0.id")) }

      mistake =
        crew.check_in(picker, entry.block_id, on_the_hour(max(entry.hour - 3, 0) + rng.below(7)))
      if mistake.status() == 201 {
        id = mistake.int_at("items.0.id")
        corrected = crew.correct(id, "started_at", right_time)
        if direct.status() == 201 {
          expect corrected.status() == 200 and sheets_and_costs() == expected
        } else {
          expect corrected.body == direct.body
        }

        _ = crew.remove_stint(id)
      }
    }

    _ = entry.send()
  })
}

// A plain model of what accepted entries do to the stints. `ended_by` has the id of each stint that
// a check-in ended, with the id of the one that it began.
data Model { stints: List<Stint> = [], ended_by: Map<Int, Int> = Map() }

fn Model.apply(edit self, entry: Entry, reply: Reply) {
  when = moment(on_the_hour(entry.hour))
  match entry.kind {
    :check_in | :past_stint => for added in json.decode<Stints>(reply.body).items {
      for edit stint in @stints {
        if entry.kind is :check_in
            and stint.picker_id == added.picker_id
            and stint.ended_at is none {
          stint.ended_at = when
          @ended_by[stint.id] = added.id
        }
      }

      @stints.push(Stint { ..added, crew_id: entry.crew.id })
    }
    :check_out => for edit stint in @stints {
      if stint.crew_id == entry.crew.id and stint.started_at < when and stint.ended_at is none {
        stint.ended_at = when
      }
    }
    :bin => {}
    :correct_start => @correct_start(entry.stint_id, when)
    :correct_end => @correct_end(entry.stint_id, when)
    :reopen => @correct_end(entry.stint_id, none)
    :remove => @remove(entry.stint_id)
  }
}

fn Model.place_of(self, id: Int) -> Int {
  @stints.find_where(stint => stint.id == id) else panic("the server found that stint")
}

fn Model.correct_start(edit self, id: Int, start: Moment) {
  for edit stint in @stints {
    if stint.id == id { stint.started_at = start }
    if @ended_by.get(stint.id) == id { stint.ended_at = start }
  }
}

fn Model.correct_end(edit self, id: Int, end: Moment?) {
  place = @place_of(id)
  if @stints[place].ended_at != end { _ = @ended_by.swap_remove(id) }
  @stints[place].ended_at = end
}

fn Model.remove(edit self, id: Int) {
  @stints.retain(stint => stint.id != id)
  place = @stints.find_where(stint => @ended_by.get(stint.id) == id) else return
  ended = @stints[place]
  next = @stints
    .filter(stint => stint.picker_id == ended.picker_id and stint.started_at > ended.started_at)
    .sorted_by(stint => stint.started_at)
  @stints[place].ended_at = next.first()?.started_at
  _ = @ended_by.swap_remove(ended.id)
  if next.first() is some(first) { @ended_by[ended.id] = first.id }
}

test "the stints agree with a plain model after every entry" (seed: Seed) {
  set_time_limit(120s)
  var model = Model {}
  for_each_entry(seed, (day, entry) => {
    reply = entry.send()
    if reply.status() < 300 { model.apply(entry, reply) }
    expect day.stints() == model.stints
  })
}

test "a whole crew's check-out lists everyone who's still paid in that crew after it" (seed: Seed) {
  set_time_limit(120s)
  for_each_entry(seed, (day, entry) => {
    reply = entry.send()
    if entry.kind is not :check_out or reply.status() != 200 { return }

    when = moment(on_the_hour(entry.hour))
    still_there = day.stints().filter(stint => {
      has_left = stint.ended_at is some(end) and end <= when
      stint.crew_id == entry.crew.id and stint.started_at < when and not has_left
    })

    listed = json.decode<List<Stint>>(reply.json_at("stayed_later"))
    expect listed.map(stint => Stint { ..stint, crew_id: entry.crew.id }) == still_there
  })
}
