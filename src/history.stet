// The six decades as they now stand, and what a job rewrites in them.
import ./facts { Fact, Place, Subject, Topic, first_place, topic_at, topic_count }
import ./house { Decade, House }
import ./jobs { Job }
import ./rules { Evidence, decide, sources }

pub type History {
  pub readonly house: House,
  pub readonly jobs: List<Job>,
  pub readonly facts: List<Fact>,
} where facts.size == topic_count
  // No fact is stale: each is what its rule gives for the facts that it depends on.
  claim every place in 0..topic_count { @facts[place] == outcome(@house, @jobs, @facts, place) }

fn jobs_on(jobs: [Job], topic: Topic) -> List<Job> { jobs.filter(job => job.touches(topic)) }

fn evidence_for(facts: [Fact], topic: Topic) -> List<Evidence> {
  proved require facts.size == topic_count
  claim never panics

  sources(topic).map(place => Evidence { place, fact: facts[place] })
}

fn outcome(house: House, jobs: [Job], facts: [Fact], place: Place) -> Fact {
  proved require facts.size == topic_count

  topic = topic_at(place)
  decide(house, topic, jobs_on(jobs, topic), evidence_for(facts, topic))
}

// Works out the facts again from a place on, and leaves the earlier ones alone.
fn replay(house: House, jobs: [Job], edit facts: List<Fact>, from: Place) {
  require facts.size == topic_count
  proved require every place in 0..from { facts[place] == outcome(house, jobs, facts, place) }
  claim facts.size == topic_count
  claim every place in 0..from { facts[place] == (old facts)[place] }
  claim every place in 0..topic_count { facts[place] == outcome(house, jobs, facts, place) }

  for next in from..topic_count {
    invariant facts.size == topic_count
    invariant every place in 0..from { facts[place] == (old facts)[place] }
    invariant every place in 0..next { facts[place] == outcome(house, jobs, facts, place) }

    spec before = facts
    facts[next] = outcome(house, jobs, facts, next)
    prove every place in 0..next + 1 {
      outcome(house, jobs, facts, place) == outcome(house, jobs, before, place)
    } by {
      same_sources(house, jobs, facts, before, place)
    }
  }
}

proof fn same_sources(house: House, jobs: [Job], a: [Fact], b: [Fact], place: Place) {
  require a.size == topic_count, b.size == topic_count
  require every source in sources(topic_at(place)) { a[source] == b[source] }
  claim outcome(house, jobs, a, place) == outcome(house, jobs, b, place)

  prove evidence_for(a, topic_at(place)) == evidence_for(b, topic_at(place))
}

// History as it went without the player.
pub fn History.new(take house: House) -> History {
  var facts = List.filled(topic_count, Fact.nothing)
  replay(house, [], edit facts, 0)
  History { house, jobs: [], facts }
}

pub fn History.fact(self, decade: Decade, subject: Subject) -> Fact {
  @facts[Topic { decade, subject }.place()]
}

// Does a job, and replays history from its decade on.
pub fn History.apply(edit self, job: Job) {
  claim @house == old @house and @jobs == old @jobs + [job]

  // Earlier decades never change.
  claim every place in 0..topic_count {
    if topic_at(place).decade < job.decade { @facts[place] == (old @facts)[place] }
  }

  // A fact only changes if the job touches it, or one of its sources has changed.
  claim every place in 0..topic_count {
    if @facts[place] != (old @facts)[place] {
      job.touches(topic_at(place))
        or any source in sources(topic_at(place)) { @facts[source] != (old @facts)[source] }
    }
  }

  spec jobs_before = @jobs
  spec facts_before = @facts
  @jobs.push(job)
  prove every place in 0..topic_count {
    if not job.touches(topic_at(place)) {
      outcome(@house, @jobs, @facts, place) == outcome(@house, jobs_before, @facts, place)
    }
  } by {
    prove if not job.touches(topic_at(place)) {
      jobs_on(@jobs, topic_at(place)) == jobs_on(jobs_before, topic_at(place))
    }
  }

  replay(@house, @jobs, edit @facts, first_place(job.decade))
  prove every place in 0..topic_count {
    if every source in sources(topic_at(place)) { @facts[source] == facts_before[source] } {
      outcome(@house, @jobs, @facts, place) == outcome(@house, @jobs, facts_before, place)
    }
  } by {
    if every source in sources(topic_at(place)) { @facts[source] == facts_before[source] } {
      same_sources(@house, @jobs, @facts, facts_before, place)
    }
  }
}
