// How each fact follows from earlier ones.
//
// A rule is never shown the whole of history. It gets the facts that `sources` lists and the jobs
// that touch its topic, so nothing else can sway it.
import ./facts { Fact, Place, Subject, Topic, first_place, topic_at }
import ./house { Arrival, House, Lodger, Mishap, Part, Plant, Room, generation, root_age }
import ./jobs { Job, Work }
import ./people { Habit, Want }

// A subject, some number of decades before the topic that's being decided.
data Source { subject: Subject, ago: Size = 0 }

fn sources_of(subject: Subject) -> List<Source> {
  match subject {
    :planting(_) => []
    :plant(plant) => plant_sources(plant)
    :part(part) => part_sources(part)
    :lodger(room) => lodger_sources(room)
    :mood(room) => mood_sources(room)
  }
}

// The places of the facts that this topic depends on.
pub fn sources(topic: Topic) -> List<Place> {
  claim every source in result { source < topic.place() }

  var places = List<Place>()
  for source in sources_of(topic.subject) {
    if source.ago <= topic.decade {
      places.push(Topic { decade: topic.decade - source.ago, subject: source.subject }.place())
    }
  }

  places
}

// One of a topic's sources, and the fact about it.
pub data Evidence { place: Place, fact: Fact }

// All that a rule may know.
data Question { house: read House, topic: Topic, jobs: [Job], evidence: [Evidence] }

fn Question.fact(self, subject: Subject, ago: Size = 0) -> Fact {
  if ago > @topic.decade { return :nothing }
  place = Topic { decade: @topic.decade - ago, subject }.place()
  found = @evidence.first_where(each => each.place == place) else panic("sources_of lists it")
  found.fact
}

fn Question.lodger(self, room: Room, ago: Size = 0) -> Lodger? {
  if @fact(:lodger(room), ago) is :home_of(lodger) { lodger } else { none }
}

fn every_lodger(ago: Size) -> List<Source> {
  Room.all.map(room => Source { subject: :lodger(room), ago })
}

fn Question.had_lodger_who_was(self, habit: Habit) -> Bool {
  Room.all.any(room => @lodger(room, ago: 1)?.trade.habit == habit)
}

fn Question.has_job(self, work: Work) -> Bool { @jobs.any(job => job.work == work) }

pub fn decide(house: House, topic: Topic, jobs: [Job], evidence: [Evidence]) -> Fact {
  // Whatever claim an evicted lodger has to a room, they don't get it.
  claim if result is :home_of(lodger) { not jobs.any(job => job.work == :evict(lodger)) }

  // A room only goes to someone who's in town, and who has a lease, is staying on or is after it.
  claim if result is :home_of(lodger) and topic.subject is :lodger(room) {
    lodger.from <= topic.decade <= lodger.until
      and (jobs.any(job => job.work == :lease(lodger))
        or evidence.any(
          each => each.place == topic.place() - first_place(1) and each.fact == result
        )
        or (house.lodgers.has(lodger) and lodger.room == room))
  }

  // A granddaughter is only in a room if she's staying on, or her grandparent had it, or she has a
  // lease and they aren't evicted.
  claim if result is :home_of(lodger) and lodger.arrival is :granddaughter {
    evidence.any(each => {
      each.fact is :home_of(earlier)
        and ((each.place == topic.place() - first_place(1) and earlier == lodger)
          or (each.place == topic.place() - first_place(generation)
            and lodger.from == topic.decade
            and lodger.is_granddaughter_of(earlier)))
    })
      or (jobs.any(job => job.work == :lease(lodger))
        and not jobs.any(job => job.evicts_grandparent_of(lodger)))
  }

  // If a room is fit and has a lease that no eviction cancels, it goes to someone with a lease.
  claim every job in jobs {
    if job.work is :lease(lodger)
        and topic.subject is :lodger(room)
        and lodger.from <= topic.decade <= lodger.until
        and not jobs.any(each => each.work == :evict(lodger) or each.evicts_grandparent_of(lodger))
        and not evidence.has(Evidence {
          place: Topic { ..topic, subject: :part(room.fabric) }.place(),
          fact: :broken,
        }) {
      result is :home_of(holder) and jobs.any(each => each.work == :lease(holder))
    }
  }

  question = Question { house, topic, jobs, evidence }
  match topic.subject {
    :planting(plant) => if question.has_job(:plant(plant)) { :growing } else { :nothing }
    :plant(plant) => if question.is_thriving(plant) { :growing } else { :nothing }
    :part(part) => if question.is_broken(part) { :broken } else { :sound }
    :lodger(room) => if question.occupant(room) is some(lodger) {
      :home_of(lodger)
    } else {
      :nothing
    }
    :mood(room) => question.mood(room)
  }
}

fn plant_sources(plant: Plant) -> List<Source> {
  var found = List<Source>()
  for ago in plant.first_age..=plant.last_age {
    found.push(Source { subject: :planting(plant), ago })
  }

  if plant is :roses {
    found.push(Source { subject: :plant(:roses), ago: 1 })
    found.extend(every_lodger(ago: 1))
  }

  found
}

fn Question.is_thriving(self, plant: Plant) -> Bool {
  for ago in plant.first_age..=plant.last_age {
    if @fact(:planting(plant), ago) is :growing { return true }
  }

  plant is :roses and @fact(:plant(:roses), ago: 1) is :growing and @had_lodger_who_was(:gardening)
}

fn part_sources(part: Part) -> List<Source> {
  var found: List<Source> = [Source { subject: :part(part), ago: 1 }]
  if part.fabric_of() is some(room) { found.push(Source { subject: :part(room.fixture), ago: 1 }) }
  if part is :roof { found.push(Source { subject: :plant(:poplar) }) }
  if part is :boiler { found.extend(every_lodger(ago: 1)) }
  if part is :drains {
    found.push(Source { subject: :planting(:poplar), ago: root_age })
  }

  found
}

fn Question.is_broken(self, part: Part) -> Bool {
  if @has_job(:repair(part)) { return false }
  if @fact(:part(part), ago: 1) is :broken { return true }
  if part.fabric_of() is some(room) { return @fact(:part(room.fixture), ago: 1) is :broken }
  if part is :roof and @fact(:plant(:poplar)) is :growing { return false }
  if part is :boiler and @had_lodger_who_was(:handy) { return false }
  if part is :drains and @fact(:planting(:poplar), ago: root_age) is :growing { return true }
  @house.mishaps.has(Mishap { decade: @topic.decade, part })
}

fn lodger_sources(room: Room) -> List<Source> {
  [
    Source { subject: :part(room.fabric) },
    Source { subject: :lodger(room), ago: 1 },
    Source { subject: :mood(room), ago: 1 },
    Source { subject: :lodger(room), ago: generation },
    Source { subject: :mood(room), ago: generation },
  ]
}

// The player's lease comes first, then whoever is there already, a granddaughter and a booking.
fn Question.occupant(self, room: Room) -> Lodger? {
  if @fact(:part(room.fabric)) is :broken { return none }

  for job in @jobs {
    if job.work is :lease(lodger) and @honours_lease_of(lodger) { return lodger }
  }

  if @happy_lodger(room, ago: 1) is some(lodger) and @is_welcome(lodger) { return lodger }

  @newcomer(room, :granddaughter) else @newcomer(room, :booked)
}

fn Question.newcomer(self, room: Room, arrival: Arrival) -> Lodger? {
  @house.lodgers.first_where(
    lodger => lodger.room == room
      and lodger.arrival == arrival
      and @turns_up(lodger)
      and @is_welcome(lodger)
  )
}

fn Question.is_welcome(self, lodger: Lodger) -> Bool {
  lodger.is_in_town(@topic.decade) and not @has_job(:evict(lodger))
}

// An evicted lodger's granddaughter never moves in, even with a lease.
fn Question.honours_lease_of(self, lodger: Lodger) -> Bool {
  @is_welcome(lodger) and not @jobs.any(job => job.evicts_grandparent_of(lodger))
}

fn Question.happy_lodger(self, room: Room, ago: Size) -> Lodger? {
  if @fact(:mood(room), ago) is :happy { @lodger(room, ago) } else { none }
}

fn Question.turns_up(self, lodger: Lodger) -> Bool {
  lodger.from == @topic.decade and match lodger.arrival {
    :booked => true
    :applicant => false
    :granddaughter => @happy_lodger(lodger.room, ago: generation) is some(elder)
      and lodger.is_granddaughter_of(elder)
  }
}

fn mood_sources(room: Room) -> List<Source> {
  var subjects: List<Subject> = [:part(:roof), :part(:boiler), :part(:drains)]
  for plant in Plant.all { subjects.push(:plant(plant)) }
  for neighbour in room.neighbours() { subjects.push(:lodger(neighbour)) }

  // With the lodger last, a newcomer's mood is put down to their coming.
  subjects.push(:lodger(room))
  subjects.map(subject => Source { subject })
}

fn Question.mood(self, room: Room) -> Fact {
  lodger = @lodger(room) else return :nothing
  for want in [room.need, lodger.trade.want] {
    if @evidence.any(each => each.denies(want, room)) { return :unhappy(want) }
  }

  :happy
}

// Whether this fact is enough by itself to keep a room's lodger from what they want.
pub fn Evidence.denies(self, want: Want, room: Room) -> Bool {
  subject = topic_at(@place).subject
  match want {
    :dry_bed => room is :attic and subject is :part(:roof) and @fact is not :sound
    :warmth => subject is :part(:boiler) and @fact is not :sound
    :plumbing => subject is :part(:drains) and @fact is not :sound
    :quiet => subject is :lodger(next)
      and @fact is :home_of(neighbour)
      and neighbour.trade.habit is :noisy
      and room.neighbours().has(next)
    :roses => subject is :plant(:roses) and @fact is not :growing
    :apples => subject is :plant(:apple) and @fact is not :growing
    :birds => subject is :plant(:poplar) and @fact is not :growing
    :light => subject is :plant(:poplar) and @fact is :growing
  }
}
