import random
import ./deal
import ./facts { Subject }
import ./fixtures { ada, booked, edith, entries, random_action, tess }
import ./house { House, Mishap, decade_count }
import ./people { Family, Trade }

fn report_of(take house: House, job: Job) -> Text {
  var history = History(house)
  rewrites = history.apply(:do(job))
  changes(history, :do(job), rewrites).map(line => Text(line[2..])).join("\n")
}

test "a patched roof is followed all the way to a granddaughter" {
  house = House { lodgers: [ada, tess], mishaps: [Mishap { decade: 0, part: :roof }] }
  expect report_of(house, Job { decade: 0, work: :repair(:roof) }) == """
    1920s-70s  The roof is watertight, because of your repair.
    1920s      Ada is happy, because the roof is watertight in the 1920s.
    1930s-70s  The attic ceiling holds, because the roof is watertight in the
               1920s-60s.
    1930s      Ada stays on in the attic, because Ada is happy in the 1920s.
               Mood: happy.
    1960s      Ada's granddaughter Tess moves into the attic, because Ada is
               happy in the 1930s. Mood: happy.
    1970s      Tess stays on in the attic, because Tess is happy in the 1960s.
               Mood: happy.
    """
}

test "an eviction is followed all the way to a granddaughter" {
  expect report_of(House { lodgers: [ada, tess] }, Job { decade: 1, work: :evict(ada) }) == """
    1930s      The attic stands empty without Ada, because of your eviction.
    1960s      Ada's granddaughter Tess never moves into the attic, because the
               attic stands empty without Ada in the 1930s.
    1970s      The attic stands empty without Tess, because Ada's granddaughter
               Tess never moves into the attic in the 1960s.
    """
}

test "a poplar's harm is reported along with its good" {
  house = House { mishaps: [Mishap { decade: 2, part: :roof }] }
  expect report_of(house, Job { decade: 0, work: :plant(:poplar) }) == """
    1920s      The garden gets a poplar, because of your planting.
    1930s-50s  The poplar stands tall, because the garden gets a poplar in the
               1920s.
    1940s-70s  The roof is watertight, because the poplar stands tall in the
               1940s.
    1940s-70s  The drains are cracked, because the garden gets a poplar in the
               1920s.
    1950s-70s  The attic ceiling holds, because the roof is watertight in the
               1940s-60s.
    1950s-70s  The cellar floor is rotten, because the drains are cracked in the
               1940s.
    """
}

test "the rent book's changes tell new rent from rent that's been collected" {
  var history = History(House { lodgers: [ada, edith] }), book = RentBook()
  _ = book.collect(history)
  evicted = history.apply(:do(Job { decade: 1, work: :evict(ada) }))
  expect rent_changes(book, evicted) == []
  expect rent_changes(RentBook(), evicted) == ["  Rent book  No longer due: 1930s attic £3."]
  expect rent_changes(book, history.apply(:do(Job { decade: 1, work: :lease(edith) }))) == [
    "  Rent book  Now due: 1940s attic £4, 1950s attic £5.",
    "  Rent book  Collected before, so not due again: 1930s attic £3.",
  ]
}

fn Item.tells(self, history: History, rewrite: Rewrite) -> Bool {
  Topic { decade, subject } = topic_at(rewrite.place)
  is_told_as_cure = (subject, rewrite.before, rewrite.after)
      is (:mood(room), :unhappy(cured), :unhappy(want))
    and history.lodger(decade, room) is some(lodger)
    and @news == "{first_name(lodger)} is no longer {cured.complaint}"
    and @sequel == " Mood: {want.complaint}."

  (@news == news(history, rewrite) or is_told_as_cure) and @from <= decade <= @until
}

test "merging lines loses no rewrite, and no cause" (seed: Int) {
  var history = copy deal.new_game(seed).history, rng = random.new(seed)
  for _ in 0..40 {
    rewrites = history.apply(random_action(history, edit rng))
    told = items(history, rewrites)
    expect not told.is_empty() or rewrites.is_empty()
    for rewrite in rewrites {
      Topic { decade, subject } = topic_at(rewrite.place)
      :rewrite(place) = rewrite.cause else {
        expect told.any(item => item.tells(history, rewrite) and item.reason is :job)
        continue
      }

      cause = rewrites.first_where(each => each.place == place) else panic("it changed too")
      when = topic_at(place).decade
      if subject is :mood(room) and topic_at(place).subject == :lodger(room) {
        feeling = mood(history, decade, room) else ""
        expect told.any(item => item.tells(history, cause) and item.sequel.contains(feeling))
        continue
      }

      item = told.first_where(each => each.tells(history, rewrite)) else panic("it isn't told")
      expect item.tells(history, cause)
        or (item.reason is :news(why, from, until)
          and why == news(history, cause)
          and from <= when <= until)
    }
  }
}

// All that gives a room's lodger this complaint, in a plain telling that doesn't use the rules.
fn grounds(history: History, decade: Decade, room: Room, want: Want) -> List<Subject> {
  if want is :quiet {
    return Room.all
      .filter(other => (Int(other) - Int(room)).abs() == 1)
      .filter(other => history.lodger(decade, other)?.trade.habit == :noisy)
      .map(other => Subject.lodger(other))
  }

  trouble: (Subject, Fact) = match want {
    :dry_bed if room is :attic => (:part(:roof), :broken)
    :warmth => (:part(:boiler), :broken)
    :plumbing => (:part(:drains), :broken)
    :roses => (:plant(:roses), :nothing)
    :apples => (:plant(:apple), :nothing)
    :birds => (:plant(:poplar), :nothing)
    :light => (:plant(:poplar), :growing)
    else => return []
  }

  if history.fact(decade, trouble.0) == trouble.1 { [trouble.0] } else { [] }
}

// Each true way to say why a lodger's mood has changed. Only a newcomer may have none.
fn true_accounts(
  before: History,
  after: History,
  rewrites: [Rewrite],
  decade: Decade,
  lodger: Lodger,
) -> List<Text> {
  room = lodger.room
  (headline, causes, sequel) = match (
    before.fact(decade, :mood(room)),
    after.fact(decade, :mood(room)),
  ) {
    (_, :happy) => (
      Text("happy"),
      [room.need, lodger.trade.want].flat_map(want => grounds(before, decade, room, want)),
      Text(""),
    )
    (_, :unhappy(want)) if grounds(before, decade, room, want).is_empty() =>
      (Text(want.complaint), grounds(after, decade, room, want), Text(""))
    (:unhappy(cured), :unhappy(want)) if before.lodger(decade, room) == lodger => {
      expect grounds(after, decade, room, cured) == []
      (
        "no longer {cured.complaint}",
        grounds(before, decade, room, cured),
        " Mood: {want.complaint}.",
      )
    }
    else => return []
  }

  when = decade_name(decade)
  rewrites
    .filter(each => causes.any(subject => each.place == Topic { decade, subject }.place()))
    .map(
      cause => "{when} {first_name(lodger)} is {headline}, because {news(after, cause)} in the {when}.{sequel}"
    )
}

// Takes the action, and checks all that its printed report says about moods.
fn expect_true_moods(edit history: History, action: Action) {
  before = copy history
  rewrites = history.apply(action)
  told = entries(changes(history, action, rewrites))
  for decade in 0..decade_count {
    for room in Room.all {
      lodger = history.lodger(decade, room) else continue
      when = decade_name(decade)
      said = told.filter(entry => entry.starts_with("{when} {first_name(lodger)} is "))
      if before.fact(decade, :mood(room)) == history.fact(decade, :mood(room)) {
        expect said == []
      } else if said.is_empty() {
        // A newcomer's mood may come with the news of their coming.
        expect before.lodger(decade, room) != lodger
        coming = capitalized(lodger_news(history, decade, room, before.fact(decade, :lodger(room))))
        sequel = " Mood: {mood(history, decade, room) else panic("a lodger has a mood")}."
        expect told.any(entry => entry.starts_with("{when} {coming}, ") and entry.ends_with(sequel))
      } else {
        accounts = true_accounts(before, history, rewrites, decade, lodger)
        expect said.size == 1 and accounts.has(said[0])
      }
    }
  }
}

test "every cause that's given for a complaint or a cure is true, in a dealt house" (seed: Int) {
  var history = copy deal.new_game(seed).history, rng = random.new(seed)
  for _ in 0..40 {
    expect_true_moods(edit history, random_action(history, edit rng))
  }
}

// Rooms are seldom empty here and trades often repeat, so one job changes a mood in several ways.
fn crowded_history(edit rng: random.Rng) -> History {
  var house = House {}, trades: List<Trade> = copy Trade.all[..]
  rng.shuffle(edit trades)
  for room in Room.all {
    for decade in 0..decade_count {
      family = Family.all[house.lodgers.size]
      house.lodgers.push(booked(family, trades[rng.below(4)], room, decade, min(decade + 1, 5)))
      if rng.chance(0.3) { house.mishaps.push(Mishap { decade, part: room.fixture }) }
    }
  }

  var history = History(house)
  for decade in 1..decade_count {
    for room in Room.all {
      _ = history.apply(:do(Job { decade, work: :repair(room.fabric) }))
    }
  }

  history
}

test "every cause that's given for a complaint or a cure is true, in a crowded house" (seed: Int) {
  var rng = random.new(seed), history = crowded_history(edit rng)
  for _ in 0..60 {
    // Most jobs are only imagined, so that the house keeps its troubles.
    var imagined = copy history
    expect_true_moods(edit imagined, random_action(history, edit rng))
    if rng.chance(0.2) { history = imagined }
  }
}
