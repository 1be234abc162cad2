// Lists the facts that a job or an undo has rewritten, and picks the cause of each. The spec
// functions at the end say what's claimed of those, and are kept apart from the code on purpose.
import ./facts { Fact, Place, Topic, lodger_place, mood_place, topic_at, topic_count }
import ./house { Decade, House, Room, generation }
import ./jobs { Job }
import ./outcomes { follows_wants, is_met, moods_follow_wants, outcome }
import ./people { Want }
import ./rules { Evidence, sources }

// The doing or undoing of the job itself, or another fact that it rewrote.
pub type Cause = job | rewrite(Place)

pub data Rewrite { place: Place, before: Fact, after: Fact, cause: Cause }

// Doing or undoing `job` has turned `before` into `after`, and left `jobs` standing.
pub fn rewrites(
  house: House,
  jobs: [Job],
  job: Job,
  before: [Fact],
  after: [Fact],
) -> List<Rewrite> {
  proved require before.size == topic_count and after.size == topic_count
  proved require moods_follow_wants(before, topic_count) and moods_follow_wants(after, topic_count)
  claim every rewrite in result { has_true_mood_cause(rewrite, before, after) }
  claim lists_every_change(result, before, after)
  claim every rewrite in result {
    is_cause(rewrite.cause, house, jobs, before, after, rewrite.place)
      or (rewrite.cause is :job and job.touches(topic_at(rewrite.place)))
  }

  var found = List<Rewrite>()
  for place in 0..topic_count {
    if before[place] == after[place] { continue }
    tipped = find_cause(house, jobs, before, after, place)
    cause = match topic_at(place) {
      Topic { decade, subject: :mood(room) } => mood_cause(tipped, before, after, decade, room)
      Topic { decade, subject: :lodger(room) } =>
        lodger_cause(jobs, job, tipped, before, after, decade, room)
      else => tipped
    }

    found.push(Rewrite { place, before: before[place], after: after[place], cause })
  }

  found
}

// Several sources may have changed, and not all of them matter. So this brings them up to date one
// at a time, and blames the one that tips the rule over to its new answer.
fn find_cause(house: House, jobs: [Job], before: [Fact], after: [Fact], place: Place) -> Cause {
  proved require before.size == topic_count and after.size == topic_count
  claim is_cause(result, house, jobs, before, after, place)

  var facts = copy before, cause = Cause.job
  places = sources(topic_at(place))
  for index, source in places {
    invariant match cause {
      :job => facts == before and every done in places[..index] { before[done] == after[done] }
      :rewrite(latest) => is_changed_source(latest, place, before, after)
    }

    if before[source] == after[source] { continue }
    if outcome(house, jobs, facts, place) == after[place] { break }
    facts[source] = after[source]
    cause = :rewrite(source)
  }

  cause
}

// What tips a room over may only concern a third person, who'd have been next in line for it. That
// isn't why one lodger has gone, or why another has come. So the cause is what tipped it if that's
// one of the reasons, or else an eviction that put the lodger out, or else the first reason.
fn lodger_cause(
  jobs: [Job],
  job: Job,
  tipped: Cause,
  before: [Fact],
  after: [Fact],
  decade: Decade,
  room: Room,
) -> Cause {
  proved require before.size == topic_count and after.size == topic_count
  claim result == tipped or match result {
    :job => job.touches(Topic { decade, subject: :lodger(room) })
    :rewrite(source) => is_changed_source(source, lodger_place(decade, room), before, after)
  }

  :rewrite(source) = tipped else return tipped
  removal = removal_by(job, jobs, before, decade, room)

  // A granddaughter with a lease needed nobody's earlier stay, so losing one isn't why she's gone.
  reasons = if removal == :lease_cancelled {
    []
  } else {
    lodger_reasons(before, after, decade, room)
  }

  if reasons.has(source) { return tipped }
  if removal is not none { return :job }
  changed = sources(Topic { decade, subject: :lodger(room) })
    .first_where(place => reasons.has(place) and before[place] != after[place])
  :rewrite(changed else panic("a lodger only comes or goes if the room or their own claim changes"))
}

type Removal =
  | evicted
  | lease_cancelled  // She's the granddaughter of whoever was evicted, and had a lease.

// How the job has put out whoever had the room before it, if it's an eviction that has.
fn removal_by(job: Job, jobs: [Job], before: [Fact], decade: Decade, room: Room) -> Removal? {
  proved require before.size == topic_count

  :home_of(gone) = before[lodger_place(decade, room)] else return none
  if not job.touches(Topic { decade, subject: :lodger(room) }) { return none }
  if job.work == :evict(gone) { return :evicted }
  if job.evicts_grandparent_of(gone) and jobs.has(Job { decade, work: :lease(gone) }) {
    :lease_cancelled
  } else {
    none
  }
}

// The facts whose change would account for a change of lodger: the state of the room, the claim of
// whoever has gone, and the claim of whoever has come.
fn lodger_reasons(before: [Fact], after: [Fact], decade: Decade, room: Room) -> List<Place> {
  proved require before.size == topic_count and after.size == topic_count

  var reasons: List<Place> = [Topic { decade, subject: :part(room.fabric) }.place()]
  if happy_stay_behind(before, decade, room) is some((tenancy, mood)) {
    // If that stay has been written out, the mood is now somebody else's.
    reasons.push(if before[tenancy] == after[tenancy] { mood } else { tenancy })
  }

  if happy_stay_behind(after, decade, room) is some((tenancy, mood)) {
    reasons.extend([tenancy, mood])
  }

  reasons
}

// The earlier tenancy and mood that give a room's lodger a claim to it: their own, if they're
// staying on, or else their grandparent's.
fn happy_stay_behind(facts: [Fact], decade: Decade, room: Room) -> (Place, Place)? {
  proved require facts.size == topic_count

  :home_of(lodger) = facts[lodger_place(decade, room)] else return none
  then = try Decade.of(decade - if lodger.from < decade { 1 } else { generation })
  tenancy = lodger_place(then, room)
  mood = mood_place(then, room)
  (:home_of(earlier), :happy) = (facts[tenancy], facts[mood]) else return none
  if earlier == lodger or lodger.is_granddaughter_of(earlier) { (tenancy, mood) } else { none }
}

// What tips a mood over may not be the reason for it. It may only have uncovered a complaint that
// another change brought about, or have mattered to the lodger who used to have the room.
fn mood_cause(tipped: Cause, before: [Fact], after: [Fact], decade: Decade, room: Room) -> Cause {
  proved require before.size == topic_count and after.size == topic_count
  spec mood = mood_place(decade, room)
  proved require before[mood] != after[mood]
  proved require follows_wants(before[mood], before, decade, room)
  proved require follows_wants(after[mood], after, decade, room)
  claim never panics
  claim is_true_mood_cause(result, before, after, decade, room)
  claim result is :rewrite(source) and is_changed_source(source, mood, before, after)

  reasons = mood_reasons(before, after, decade, room)
  if tipped is :rewrite(source) and reasons.has(source) { return tipped }
  tenancy = lodger_place(decade, room)
  if before[tenancy] != after[tenancy] { return :rewrite(tenancy) }
  :rewrite(reasons.first() else panic("a lodger's mood only changes if a want is met or denied"))
}

// The changes that bring about the complaint of a room's lodger, or if there are none, cure one.
fn mood_reasons(before: [Fact], after: [Fact], decade: Decade, room: Room) -> List<Place> {
  proved require before.size == topic_count and after.size == topic_count

  tenancy = lodger_place(decade, room)
  mood = mood_place(decade, room)
  :home_of(lodger) = after[tenancy] else return []
  match (before[mood], after[mood]) {
    (_, :happy) =>
      denials(before, decade, room, room.need) + denials(before, decade, room, lodger.trade.want)
    (_, :unhappy(want)) if denials(before, decade, room, want).is_empty() =>
      denials(after, decade, room, want)
    (:unhappy(cured), _) if before[tenancy] == after[tenancy] =>
      denials(before, decade, room, cured)
    else => []
  }
}

// The facts that keep a room's lodger from what they want.
fn denials(facts: [Fact], decade: Decade, room: Room, want: Want) -> List<Place> {
  proved require facts.size == topic_count

  sources(Topic { decade, subject: :mood(room) })
    .filter(place => Evidence { place, fact: facts[place] }.denies(want, room))
}

pub spec fn lists_every_change(rewrites: [Rewrite], before: [Fact], after: [Fact]) -> Bool {
  before.size == topic_count
    and after.size == topic_count
    and (every rewrite in rewrites {
      rewrite.before == before[rewrite.place]
        and rewrite.after == after[rewrite.place]
        and rewrite.before != rewrite.after
    })
    and every place in 0..topic_count {
      before[place] == after[place] or any rewrite in rewrites { rewrite.place == place }
    }
}

spec fn is_cause(
  cause: Cause,
  house: House,
  jobs: [Job],
  before: [Fact],
  after: [Fact],
  place: Place,
) -> Bool {
  before.size == topic_count and after.size == topic_count and match cause {
    :job => outcome(house, jobs, before, place) == after[place]
      or every source in sources(topic_at(place)) { before[source] == after[source] }
    :rewrite(source) => is_changed_source(source, place, before, after)
  }
}

pub spec fn is_changed_source(source: Place, place: Place, before: [Fact], after: [Fact]) -> Bool {
  sources(topic_at(place)).has(source) and before.get(source) != after.get(source)
}

// True of any rewrite that isn't about a mood.
pub spec fn has_true_mood_cause(rewrite: Rewrite, before: [Fact], after: [Fact]) -> Bool {
  Topic { decade, subject: :mood(room) } = topic_at(rewrite.place) else return true
  is_true_mood_cause(rewrite.cause, before, after, decade, room)
}

// The cause is a change of lodger, or denies a want that used to be met, or used to deny one that's
// now met. A lodger who's still unhappy is only said to be cured if the new complaint had its
// reason already.
spec fn is_true_mood_cause(
  cause: Cause,
  before: [Fact],
  after: [Fact],
  decade: Decade,
  room: Room,
) -> Bool {
  if before.size != topic_count or after.size != topic_count { return false }
  :rewrite(source) = cause else return false
  tenancy = lodger_place(decade, room)
  if source == tenancy { return before[tenancy] != after[tenancy] }

  mood = mood_place(decade, room)
  was = Evidence { place: source, fact: before[source] }
  now = Evidence { place: source, fact: after[source] }
  match after[mood] {
    :happy => after[tenancy] is :home_of(lodger)
      and ((was.denies(room.need, room) and is_met(after, decade, room, room.need))
        or (was.denies(lodger.trade.want, room) and is_met(after, decade, room, lodger.trade.want)))
    :unhappy(want) => if now.denies(want, room) {
      is_met(before, decade, room, want)
    } else {
      before[tenancy] == after[tenancy]
        and not is_met(before, decade, room, want)
        and before[mood] is :unhappy(cured)
        and was.denies(cured, room)
        and is_met(after, decade, room, cured)
    }
    else => false
  }
}
