// How each fact follows from earlier ones.
//
// A rule is never shown the whole of history. It gets the facts that `sources` lists and the jobs
// that touch its topic, so nothing else can sway it.
import ./facts { Fact, Place, Subject, Topic }
import ./house { House, Mishap, Part }
import ./jobs { Job }

// A subject, some number of decades before the topic that's being decided.
data Source { subject: Subject, ago: Size = 0 }

fn sources_of(subject: Subject) -> List<Source> {
  match subject {
    :part(part) => match part.fabric_of() {
      some(room) => [Source { subject, ago: 1 }, Source { subject: :part(room.fixture), ago: 1 }]
      none => [Source { subject, ago: 1 }]
    }
  }
}

// The places of the facts that this topic depends on.
pub fn sources(topic: Topic) -> List<Place> {
  claim every source in result { source < topic.place() }

  var places = List<Place>()
  for source in sources_of(topic.subject) {
    if source.ago <= topic.decade {
      places.push(Topic { decade: topic.decade - source.ago, subject: source.subject }.place())
    }
  }

  places
}

// One of a topic's sources, and the fact about it.
pub data Evidence { place: Place, fact: Fact }

// All that a rule may know.
data Question { house: read House, topic: Topic, jobs: [Job], evidence: [Evidence] }

fn Question.fact(self, subject: Subject, ago: Size = 0) -> Fact {
  if ago > @topic.decade { return :nothing }
  place = Topic { decade: @topic.decade - ago, subject }.place()
  found = @evidence.first_where(each => each.place == place) else panic("sources_of lists it")
  found.fact
}

pub fn decide(house: House, topic: Topic, jobs: [Job], evidence: [Evidence]) -> Fact {
  question = Question { house, topic, jobs, evidence }
  match topic.subject {
    :part(part) => if question.is_broken(part) { :broken } else { :sound }
  }
}

fn Question.is_broken(self, part: Part) -> Bool {
  if @jobs.any(job => job.work == :repair(part)) { return false }
  if @fact(:part(part), ago: 1) is :broken { return true }
  if part.fabric_of() is some(room) { return @fact(:part(room.fixture), ago: 1) is :broken }
  @house.mishaps.has(Mishap { decade: @topic.decade, part })
}
