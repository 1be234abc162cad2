import random
import ./deal
import ./fixtures { ada, edith, random_job, tess }
import ./house { House, Mishap }

fn report_of(take house: House, job: Job) -> Text {
  var history = History(house)
  rewrites = history.apply(job)
  changes(history, job, rewrites).map(line => Text(line[2..])).join("\n")
}

test "a patched roof is followed all the way to a granddaughter" {
  house = House { lodgers: [ada, tess], mishaps: [Mishap { decade: 0, part: :roof }] }
  expect report_of(house, Job { decade: 0, work: :repair(:roof) }) == """
    1920s-70s  The roof is watertight, because of your repair.
    1920s      Ada is happy, because the roof is watertight in the 1920s.
    1930s-70s  The attic ceiling holds, because the roof is watertight in the
               1920s-60s.
    1930s      Ada stays on in the attic, because Ada is happy in the 1920s.
               Mood: happy.
    1960s      Ada's granddaughter Tess moves into the attic, because Ada is
               happy in the 1930s. Mood: happy.
    1970s      Tess stays on in the attic, because Tess is happy in the 1960s.
               Mood: happy.
    """
}

test "so is an eviction" {
  expect report_of(House { lodgers: [ada, tess] }, Job { decade: 1, work: :evict(ada) }) == """
    1930s      The attic stands empty without Ada, because of your eviction.
    1960s      Ada's granddaughter Tess never moves into the attic, because the
               attic stands empty without Ada in the 1930s.
    1970s      The attic stands empty without Tess, because Ada's granddaughter
               Tess never moves into the attic in the 1960s.
    """
}

test "a poplar's harm is reported along with its good" {
  house = House { mishaps: [Mishap { decade: 2, part: :roof }] }
  expect report_of(house, Job { decade: 0, work: :plant(:poplar) }) == """
    1920s      The garden gets a poplar, because of your planting.
    1930s-50s  The poplar stands tall, because the garden gets a poplar in the
               1920s.
    1940s-70s  The roof is watertight, because the poplar stands tall in the
               1940s.
    1940s-70s  The drains are cracked, because the garden gets a poplar in the
               1920s.
    1950s-70s  The attic ceiling holds, because the roof is watertight in the
               1940s-60s.
    1950s-70s  The cellar floor is rotten, because the drains are cracked in the
               1940s.
    """
}

test "the rent book's changes tell new rent from rent that's been collected" {
  var history = History(House { lodgers: [ada, edith] }), book = RentBook()
  _ = book.collect(history)
  evicted = history.apply(Job { decade: 1, work: :evict(ada) })
  expect rent_changes(book, evicted) == []
  expect rent_changes(RentBook(), evicted) == ["  Rent book  No longer due: 1930s attic £3."]
  expect rent_changes(book, history.apply(Job { decade: 1, work: :lease(edith) })) == [
    "  Rent book  Now due: 1940s attic £4, 1950s attic £5.",
    "  Rent book  Collected before, so not due again: 1930s attic £3.",
  ]
}

fn Item.tells(self, history: History, rewrite: Rewrite) -> Bool {
  @news == news(history, rewrite) and @from <= topic_at(rewrite.place).decade <= @until
}

test "merging lines loses no rewrite, and no cause" (seed: Int) {
  var history = copy deal.new_game(seed).history, rng = random.new(seed)
  for _ in 0..21 {
    rewrites = history.apply(random_job(history, edit rng))
    told = items(history, rewrites)
    expect not told.is_empty() or rewrites.is_empty()
    for rewrite in rewrites {
      Topic { decade, subject } = topic_at(rewrite.place)
      :rewrite(place) = rewrite.cause else {
        expect told.any(item => item.tells(history, rewrite) and item.reason is :job)
        continue
      }

      cause = rewrites.first_where(each => each.place == place) else panic("it changed too")
      when = topic_at(place).decade
      if subject is :mood(room) and topic_at(place).subject == :lodger(room) {
        feeling = mood(history, decade, room) else ""
        expect told.any(item => item.tells(history, cause) and item.sequel.contains(feeling))
        continue
      }

      item = told.first_where(each => each.tells(history, rewrite)) else panic("it isn't told")
      expect item.tells(history, cause)
        or (item.reason is :news(why, from, until)
          and why == news(history, cause)
          and from <= when <= until)
    }
  }
}
