// The six decades as they now stand, and what a job rewrites in them.
import ./facts { Fact, Place, Subject, Topic, topic_at, topic_count }
import ./house { Decade, House }
import ./jobs { Job }
import ./rules { Evidence, decide, sources }

pub type History {
  pub readonly house: House,
  pub readonly jobs: List<Job>,
  pub readonly facts: List<Fact>,
} where facts.size == topic_count
  // No fact is stale: each is what its rule gives for the facts that it depends on.
  claim every place in 0..topic_count { @facts[place] == outcome(@house, @jobs, @facts, place) }

fn jobs_on(jobs: [Job], topic: Topic) -> List<Job> { jobs.filter(job => job.touches(topic)) }

fn evidence_for(facts: [Fact], topic: Topic) -> List<Evidence> {
  sources(topic).map(place => Evidence { place, fact: facts[place] })
}

fn outcome(house: House, jobs: [Job], facts: [Fact], place: Place) -> Fact {
  topic = topic_at(place)
  decide(house, topic, jobs_on(jobs, topic), evidence_for(facts, topic))
}

// History as it went without the player.
pub fn History.new(take house: House) -> History {
  var facts = List.filled(topic_count, Fact.nothing)
  for place in 0..topic_count { facts[place] = outcome(house, [], facts, place) }
  History { house, jobs: [], facts }
}

pub fn History.fact(self, decade: Decade, subject: Subject) -> Fact {
  @facts[Topic { decade, subject }.place()]
}
