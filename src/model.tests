// A plain telling of the house's story, a decade at a time, to compare the real history with. It
// knows nothing of sources, places or partial replays.
import random
import ./deal
import ./fixtures { random_action }
import ./history { History }
import ./house { Decade, House, Lodger, Mishap, Part, Plant, Room }
import ./jobs { Job, Work }
import ./people { Family, Trade }

data Scene {
  broken: List<Part> = [],
  growing: List<Plant> = [],
  lodgers: List<Lodger> = [],
  happy: List<Lodger> = [],
}

fn did(done: [Job], decade: Int, work: Work) -> Bool {
  done.any(job => job.decade == decade and job.work == work)
}

fn garden(done: [Job], now: Int, last: Scene) -> List<Plant> {
  is_tended = last.growing.has(:roses) and last.lodgers.any(each => each.trade is :florist | :vicar)
  Plant.all.filter(plant => match plant {
    :roses => is_tended or [0, 1].any(age => did(done, now - age, :plant(:roses)))
    :apple => [1, 2].any(age => did(done, now - age, :plant(:apple)))
    :poplar => [1, 2, 3].any(age => did(done, now - age, :plant(:poplar)))
  })
}

fn damage(house: House, done: [Job], now: Int, last: Scene, growing: [Plant]) -> List<Part> {
  Part.all.filter(part => {
    is_unlucky = house.mishaps.any(mishap => mishap.decade == now and mishap.part == part)
    breaks = match part {
      :roof => is_unlucky and not growing.has(:poplar)
      :boiler => is_unlucky and not last.lodgers.any(each => each.trade is :plumber | :stoker)
      :drains => is_unlucky or did(done, now - 2, :plant(:poplar))
      :ceiling => last.broken.has(:roof)
      :walls => last.broken.has(:boiler)
      :floor => last.broken.has(:drains)
    }

    (breaks or last.broken.has(part)) and not did(done, now, :repair(part))
  })
}

fn is_disinherited(done: [Job], lodger: Lodger) -> Bool {
  lodger.arrival == :granddaughter
    and done.any(
      job => job.work is :evict(elder) and elder.family == lodger.family and elder != lodger
    )
}

// Everyone with a claim to a room, the strongest first.
fn callers(house: House, done: [Job], past: [Scene]) -> List<Lodger> {
  now = past.size
  so_far = done.filter(job => job.decade <= now)
  var queue = List<Lodger>()
  for job in done {
    if job.decade == now and job.work is :lease(lodger) and not is_disinherited(so_far, lodger) {
      queue.push(lodger)
    }
  }

  if now >= 1 { queue.extend(past[now - 1].happy) }
  for lodger in house.lodgers {
    has_heard = now >= 3 and past[now - 3].happy.any(elder => {
      elder.family == lodger.family and elder.until == now - 3 and elder.arrival != :granddaughter
    })

    if lodger.from == now and lodger.arrival == :granddaughter and has_heard { queue.push(lodger) }
  }

  queue.extend(house.lodgers.filter(lodger => lodger.from == now and lodger.arrival == :booked))
  queue.filter(lodger => {
    is_evicted = done.any(job => job.decade <= now and job.work == :evict(lodger))
    lodger.from <= now <= lodger.until and not is_evicted
  })
}

fn is_content(lodger: Lodger, scene: Scene) -> Bool {
  is_disturbed = scene.lodgers.any(other => {
    (Int(other.room) - Int(lodger.room)).abs() == 1
      and other.trade is :trombonist | :dancer | :singer
  })

  not scene.broken.has([Part.roof, :boiler, :drains][Int(lodger.room)])
    and match lodger.trade.want {
      :dry_bed => true
      :warmth => not scene.broken.has(:boiler)
      :plumbing => not scene.broken.has(:drains)
      :quiet => not is_disturbed
      :roses => scene.growing.has(:roses)
      :apples => scene.growing.has(:apple)
      :birds => scene.growing.has(:poplar)
      :light => not scene.growing.has(:poplar)
    }
}

fn story(house: House, done: [Job]) -> List<Scene> {
  var past = List<Scene>()
  for now in 0..6 {
    last = past.last() else Scene {}
    var scene = Scene { growing: garden(done, now, last) }
    scene.broken = damage(house, done, now, last, scene.growing)
    for (room, fabric) in [(Room.attic, Part.ceiling), (:parlour, :walls), (:cellar, :floor)] {
      first = callers(house, done, past).first_where(lodger => lodger.room == room) else continue
      if not scene.broken.has(fabric) { scene.lodgers.push(first) }
    }

    scene.happy = scene.lodgers.filter(lodger => is_content(lodger, scene))
    past.push(scene)
  }

  past
}

fn scene_in(history: History, decade: Decade) -> Scene {
  var scene = Scene {
    broken: Part.all.filter(part => history.fact(decade, :part(part)) is :broken),
    growing: Plant.all.filter(plant => history.fact(decade, :plant(plant)) is :growing),
  }

  for room in Room.all {
    if history.fact(decade, :lodger(room)) is :home_of(lodger) {
      scene.lodgers.push(lodger)
      if history.fact(decade, :mood(room)) is :happy { scene.happy.push(lodger) }
    }
  }

  scene
}

type Stay = Int where 0 <= it <= 2

data Sketch { trade: Trade, room: Room, from: Decade, stay: Stay, is_booked: Bool, heir: Trade }

// A lodger for each sketch, and a granddaughter wherever there's time for one.
fn cast(sketches: [Sketch]) -> List<Lodger> {
  var lodgers = List<Lodger>()
  for index, sketch in sketches.first_items(Family.all.size) {
    lodger = Lodger {
      family: Family.all[index],
      trade: sketch.trade,
      room: sketch.room,
      from: sketch.from,
      until: min(sketch.from + sketch.stay, 5),
      arrival: if sketch.is_booked { :booked } else { :applicant },
    }

    lodgers.push(lodger)
    if Decade.of(lodger.until + 3) is some(from) {
      lodgers.push(Lodger { ..lodger, trade: sketch.heir, from, until: 5, arrival: :granddaughter })
    }
  }

  lodgers
}

type Move = repair(Part) | plant(Plant) | lease(u8) | evict(u8) | undo(u8)

test "history agrees with the plain story after every job" (
  mishaps: List<Mishap>,
  first: Sketch,
  others: List<Sketch>,
  moves: List<(Decade, Move)>,
) {
  house = House { mishaps: copy mishaps.first_items(5), lodgers: cast([first] + others) }
  var history = History(house), done = List<Job>()
  for (decade, move) in moves.first_items(20) {
    job = match move {
      :repair(part) => Job { decade, work: :repair(part) }
      :plant(plant) => Job { decade, work: :plant(plant) }
      :lease(who) => Job { decade, work: :lease(house.lodgers[Int(who) % house.lodgers.size]) }
      :evict(who) => Job { decade, work: :evict(house.lodgers[Int(who) % house.lodgers.size]) }
      :undo(_) if done.is_empty() => continue
      :undo(which) => done[Int(which) % done.size]
    }

    if move is :undo(_) {
      _ = history.apply(:undo(job))
      done.remove(done.find(job) else panic("it was drawn from these"))
    } else {
      _ = history.apply(:do(job))
      done.push(job)
    }

    for now, scene in story(house, done) { expect scene_in(history, now) == scene }
  }
}

test "a dealt house agrees with the plain story, and houses no barred granddaughter" (seed: Int) {
  var history = copy deal.new_game(seed).history, rng = random.new(seed)
  for _ in 0..40 {
    _ = history.apply(random_action(history, edit rng))
    for now, scene in story(history.house, history.jobs) {
      expect scene_in(history, now) == scene
      for heir in scene.lodgers.filter(each => each.arrival is :granddaughter) {
        expect not history.jobs.any(
          job => job.work is :evict(elder) and elder.family == heir.family and elder != heir
        )
      }
    }
  }
}
