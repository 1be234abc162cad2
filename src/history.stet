// The six decades as they now stand, and how they're replayed after a job or an undo.
import ./causes { Rewrite, has_true_mood_cause, is_changed_source, lists_every_change, rewrites }
import ./facts { Fact, Place, Subject, Topic, first_place, topic_at, topic_count }
import ./house { Decade, House, Lodger, Room }
import ./jobs { Action, Job }
import ./outcomes { moods_follow_wants, outcome }
import ./rules { sources }

pub type History {
  pub readonly house: House,
  pub readonly jobs: List<Job>,  // those that stand, in the order that they were done
  pub readonly facts: List<Fact>,
} where facts.size == topic_count
  // No fact is stale: each is what its rule gives for the facts that it depends on.
  claim every place in 0..topic_count { @facts[place] == outcome(@house, @jobs, @facts, place) }
  claim moods_follow_wants(@facts, topic_count)

// Works out the facts again from a place on, and leaves the earlier ones alone.
fn replay(house: House, jobs: [Job], edit facts: List<Fact>, from: Place) {
  require facts.size == topic_count
  proved require every place in 0..from { facts[place] == outcome(house, jobs, facts, place) }
  proved require moods_follow_wants(facts, from)
  claim facts.size == topic_count and moods_follow_wants(facts, topic_count)
  claim every place in 0..from { facts[place] == (old facts)[place] }
  claim every place in 0..topic_count { facts[place] == outcome(house, jobs, facts, place) }

  for next in from..topic_count {
    invariant every place in 0..next { facts[place] == outcome(house, jobs, facts, place) }
    invariant moods_follow_wants(facts, next)

    facts[next] = outcome(house, jobs, facts, next)
  }
}

// History as it went without the player.
pub fn History.new(take house: House) -> History {
  var facts = List.filled(topic_count, Fact.nothing)
  replay(house, [], edit facts, 0)
  History { house, jobs: [], facts }
}

pub fn History.fact(self, decade: Decade, subject: Subject) -> Fact {
  @facts[Topic { decade, subject }.place()]
}

pub fn History.lodger(self, decade: Decade, room: Room) -> Lodger? {
  if @fact(decade, :lodger(room)) is :home_of(lodger) { lodger } else { none }
}

pub type Exclusion = evicted | grandparent_evicted

// Whose eviction keeps someone out of a decade, if any does. Their own comes first.
pub fn History.exclusion(self, lodger: Lodger, decade: Decade) -> Exclusion? {
  var found: Exclusion? = none
  for job in @jobs {
    if job.decade > decade { continue }
    if job.work == :evict(lodger) { return :evicted }
    if job.evicts_grandparent_of(lodger) { found = :grandparent_evicted }
  }

  found
}

// The jobs that stand after an action.
pub spec fn standing_after(jobs: [Job], action: Action) -> [Job] {
  match action {
    :do(job) => jobs + [job]
    :undo(job) => if jobs.find(job) is some(at) { jobs.without(at) } else { jobs }
  }
}

// Does or undoes a job, replays history from its decade on, and returns what changed, earliest
// first.
pub fn History.apply(edit self, action: Action) -> List<Rewrite> {
  claim @house == old @house and @jobs == standing_after(old @jobs, action)

  // Earlier decades never change.
  claim every place in 0..topic_count {
    if topic_at(place).decade < action.job().decade { @facts[place] == (old @facts)[place] }
  }

  // A fact only changes if the job touches it, or one of its sources has changed.
  claim every place in 0..topic_count {
    if @facts[place] != (old @facts)[place] {
      action.job().touches(topic_at(place))
        or any source in sources(topic_at(place)) { @facts[source] != (old @facts)[source] }
    }
  }

  claim lists_every_change(result, old @facts, @facts)

  // A cause is the job, where it has a direct say, or else an earlier fact that this one depends on
  // and that changed too. So following causes always leads back to the job.
  claim every rewrite in result {
    match rewrite.cause {
      :job => action.job().touches(topic_at(rewrite.place))
      :rewrite(source) =>
        source < rewrite.place and is_changed_source(source, rewrite.place, old @facts, @facts)
    }
  }

  // What's blamed for a complaint brings it about, and what's credited with a cure cures it.
  claim every rewrite in result { has_true_mood_cause(rewrite, old @facts, @facts) }

  spec jobs_before = @jobs
  facts_before = copy @facts
  job = action.job()
  match action {
    :do(_) => @jobs.push(job)
    :undo(_) => _ = @jobs.remove(@jobs.find(job) else panic("only a standing job is undone"))
  }

  // The job is hidden from every rule but those of the topics that it touches.
  prove every place in 0..topic_count {
    if not job.touches(topic_at(place)) {
      outcome(@house, @jobs, @facts, place) == outcome(@house, jobs_before, @facts, place)
    }
  }

  replay(@house, @jobs, edit @facts, first_place(job.decade))

  rewrites(@house, @jobs, job, facts_before, @facts)
}

// History as the action would leave it, and what that would rewrite.
pub fn History.imagine(self, action: Action) -> (History, List<Rewrite>) {
  var imagined = copy self
  changes = imagined.apply(action)
  (imagined, changes)
}

// The facts depend on nothing but the house and the jobs that stand. So after any undo, they're
// just as if those were the only jobs that had ever been done.
pub proof fn undone_jobs_leave_no_trace(one: History, other: History) {
  require one.house == other.house and one.jobs == other.jobs
  claim one.facts == other.facts

  agree_until(one, other, topic_count)
}

proof fn agree_until(one: History, other: History, until: Int) {
  require one.house == other.house and one.jobs == other.jobs and 0 <= until <= topic_count
  claim every place in 0..until { one.facts[place] == other.facts[place] }

  // Each fact follows from earlier ones, which agree.
  if until > 0 { agree_until(one, other, until - 1) }
}
