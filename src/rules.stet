// How each fact follows from earlier ones.
//
// A rule is never shown the whole of history. It gets the facts that `sources` lists and the jobs
// that touch its topic, so nothing else can sway it.
import ./facts { Fact, Place, Subject, Topic }
import ./house { House, Mishap, Part, Plant, root_age }
import ./jobs { Job, Work }

// A subject, some number of decades before the topic that's being decided.
data Source { subject: Subject, ago: Size = 0 }

fn sources_of(subject: Subject) -> List<Source> {
  match subject {
    :planting(_) => []
    :plant(plant) => plant_sources(plant)
    :part(part) => part_sources(part)
  }
}

// The places of the facts that this topic depends on.
pub fn sources(topic: Topic) -> List<Place> {
  claim every source in result { source < topic.place() }

  var places = List<Place>()
  for source in sources_of(topic.subject) {
    if source.ago <= topic.decade {
      places.push(Topic { decade: topic.decade - source.ago, subject: source.subject }.place())
    }
  }

  places
}

// One of a topic's sources, and the fact about it.
pub data Evidence { place: Place, fact: Fact }

// All that a rule may know.
data Question { house: read House, topic: Topic, jobs: [Job], evidence: [Evidence] }

fn Question.fact(self, subject: Subject, ago: Size = 0) -> Fact {
  if ago > @topic.decade { return :nothing }
  place = Topic { decade: @topic.decade - ago, subject }.place()
  found = @evidence.first_where(each => each.place == place) else panic("sources_of lists it")
  found.fact
}

fn Question.has_job(self, work: Work) -> Bool { @jobs.any(job => job.work == work) }

pub fn decide(house: House, topic: Topic, jobs: [Job], evidence: [Evidence]) -> Fact {
  question = Question { house, topic, jobs, evidence }
  match topic.subject {
    :planting(plant) => if question.has_job(:plant(plant)) { :growing } else { :nothing }
    :plant(plant) => if question.is_thriving(plant) { :growing } else { :nothing }
    :part(part) => if question.is_broken(part) { :broken } else { :sound }
  }
}

fn plant_sources(plant: Plant) -> List<Source> {
  var found = List<Source>()
  for ago in plant.first_age..=plant.last_age {
    found.push(Source { subject: :planting(plant), ago })
  }

  found
}

fn Question.is_thriving(self, plant: Plant) -> Bool {
  for ago in plant.first_age..=plant.last_age {
    if @fact(:planting(plant), ago) is :growing { return true }
  }

  false
}

fn part_sources(part: Part) -> List<Source> {
  var found: List<Source> = [Source { subject: :part(part), ago: 1 }]
  if part.fabric_of() is some(room) { found.push(Source { subject: :part(room.fixture), ago: 1 }) }
  if part is :roof { found.push(Source { subject: :plant(:poplar) }) }
  if part is :drains {
    found.push(Source { subject: :planting(:poplar), ago: root_age })
  }

  found
}

fn Question.is_broken(self, part: Part) -> Bool {
  if @has_job(:repair(part)) { return false }
  if @fact(:part(part), ago: 1) is :broken { return true }
  if part.fabric_of() is some(room) { return @fact(:part(room.fixture), ago: 1) is :broken }
  if part is :roof and @fact(:plant(:poplar)) is :growing { return false }
  if part is :drains and @fact(:planting(:poplar), ago: root_age) is :growing { return true }
  @house.mishaps.has(Mishap { decade: @topic.decade, part })
}
