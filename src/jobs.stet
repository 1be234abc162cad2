// What the player can do with the toolbox.
import ./facts { Topic }
import ./house { Decade, House, Lodger, Part, Plant }

pub type Work = repair(Part) | plant(Plant) | lease(Lodger) | evict(Lodger)

pub data Job { decade: Decade, work: Work }

// Either one takes up one of the turn's jobs, and costs the job's price.
pub type Action = do(Job) | undo(Job)

pub fn Action.job(self) -> Job {
  match self {
    :do(job) | :undo(job) => job
  }
}

// Whether the job has a direct say in this topic. Its other effects all follow from those.
pub fn Job.touches(self, topic: Topic) -> Bool {
  match @work {
    :repair(part) => topic == Topic { decade: @decade, subject: :part(part) }
    :plant(plant) => topic == Topic { decade: @decade, subject: :planting(plant) }
    :lease(lodger) => topic == Topic { decade: @decade, subject: :lodger(lodger.room) }
    :evict(lodger) => topic.decade >= @decade and topic.subject == :lodger(lodger.room)
  }
}

pub fn Job.evicts_grandparent_of(self, lodger: Lodger) -> Bool {
  @work is :evict(elder) and lodger.is_granddaughter_of(elder)
}

// Whether this is a lease for someone who isn't one of the house's people.
pub spec fn Job.lets_in_stranger(self, house: House) -> Bool {
  @work is :lease(lodger) and not house.lodgers.has(lodger)
}

pub spec fn Job.lets_in_granddaughter(self) -> Bool {
  @work is :lease(lodger) and lodger.arrival is :granddaughter
}

// In pounds. Prices rise by a third of the 1920s' with each decade, so early work is cheap.
pub fn Job.cost(self) -> Size {
  price = match @work {
    :repair(part) => part.price
    :plant(_) => 2
    :lease(_) => 1
    :evict(_) => 3
  }

  price + price * @decade / 3
}
