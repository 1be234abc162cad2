// What a topic's rule gives for a whole list of facts. Replaying history asks that, and so does the
// search for a cause.
import ./facts { Fact, Place, Topic, lodger_place, topic_at, topic_count }
import ./house { Decade, House, Room }
import ./jobs { Job }
import ./people { Want }
import ./rules { Evidence, decide, sources }

pub fn outcome(house: House, jobs: [Job], facts: [Fact], place: Place) -> Fact {
  proved require facts.size == topic_count
  claim if topic_at(place) is Topic { decade, subject: :mood(room) } {
    follows_wants(result, facts, decade, room)
  }

  topic = topic_at(place)
  decide(house, topic, jobs_on(jobs, topic), evidence_for(facts, topic))
}

fn jobs_on(jobs: [Job], topic: Topic) -> List<Job> { jobs.filter(job => job.touches(topic)) }

fn evidence_for(facts: [Fact], topic: Topic) -> List<Evidence> {
  proved require facts.size == topic_count
  claim never panics

  sources(topic).map(place => Evidence { place, fact: facts[place] })
}

pub spec fn moods_follow_wants(facts: [Fact], until: Int) -> Bool {
  facts.size == topic_count and until <= topic_count and every place in 0..until {
    if topic_at(place) is Topic { decade, subject: :mood(room) } {
      follows_wants(facts[place], facts, decade, room)
    }
  }
}

// Whether this is the mood that the wants of the room's lodger call for.
pub spec fn follows_wants(mood: Fact, facts: [Fact], decade: Decade, room: Room) -> Bool {
  if facts.size != topic_count { return false }
  :home_of(lodger) = facts[lodger_place(decade, room)] else return mood is :nothing
  if not is_met(facts, decade, room, room.need) { return mood == :unhappy(room.need) }
  if not is_met(facts, decade, room, lodger.trade.want) {
    return mood == :unhappy(lodger.trade.want)
  }

  mood is :happy
}

pub spec fn is_met(facts: [Fact], decade: Decade, room: Room, want: Want) -> Bool {
  facts.size == topic_count and every place in sources(Topic { decade, subject: :mood(room) }) {
    not Evidence { place, fact: facts[place] }.denies(want, room)
  }
}
