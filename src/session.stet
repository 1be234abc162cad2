// The conversation with the player: a line comes in, and some lines go out.
import ./command { Order }
import ./deal { par }
import ./game { Game, Refusal, happy_count, jobs_per_turn, obstacle }
import ./hints
import ./jobs { Action, Job }
import ./rent { lettings }
import ./report
import ./views
import ./words { decade_name, first_name, paragraph, span }

const commands = """
  repair roof 1920   or the boiler, drains, ceiling, walls or floor
  plant apple 1930   or roses, or a poplar
  lease NAME 1940    give someone who's in town the room that they're after
  evict NAME 1950    turn a lodger out from that decade on
  undo JOB           go back and don't do a job; undo alone means the latest
  imagine JOB        see what a job would rewrite, for free
  imagine undo JOB   the same for an undo, with or without its JOB
  jobs               the jobs that stand, and what each costs to undo
  hint               ask the house what it would do or undo next
  end                end the turn early, and collect the rent
  house              every room in every decade
  look 1930          one decade in full, with who's asking for a room, and prices
  people             everyone who may ever come to the door
  book               the rent book
  rules              how one decade leads to the next
  help, quit
  """

const rules = """
  THE HOUSE  The attic needs the roof, the parlour needs the boiler and the
  cellar needs the drains. Leave one broken, and by the next decade its room
  is ruined. Nothing mends itself. A repair lasts until the next bad luck,
  and costs less the earlier you do it.

  LODGERS  A happy lodger stays for as long as they're in town, unless you've
  leased their room to someone else. An unhappy one pays nothing, and leaves
  when the decade ends. Those who are booked come by themselves if their room
  is free in their first decade, and the rest need a lease. Keep a lodger
  happy through their last decade, and their heir, a granddaughter, comes to
  the same room thirty years later if it's free. You can also give her a
  lease for any decade that she's in town, even if her grandparent was never
  happy here. But she never moves in while their eviction stands.

  HABITS  A noisy lodger spoils the quiet of the rooms above and below. After
  a handy one, the boiler can't give out for a decade. A gardening one keeps
  the roses going into the next decade.

  THE GARDEN  Roses bloom at once, for two decades. An apple tree takes a
  decade to grow, and bears for two. A poplar takes a decade and stands for
  three. It keeps gales off the roof, but its roots crack the drains twenty
  years after it's planted.

  RENT  You collect it when a turn ends. Each room pays once for each decade,
  however often you rewrite who lived there.

  UNDOING  A job stands until you undo it, in any turn. An undo is one of the
  turn's jobs, and costs the job's price again. Nothing is refunded, and rent
  stays collected. You can't undo an undo, but you can do the job again. Your
  other jobs all stand, even if they're now pointless, and take effect again
  when they can. Of two leases for one room and decade, the one that you gave
  first wins. An undone eviction never happened.
  """

const no_such_job = "You have no such job to undo. Type jobs for a list."

pub data Reply { lines: List<Text> = [], is_last: Bool = false }

fn Reply.say(edit self, text: Str) { @lines.extend(paragraph(text)) }

// Adds lines that are laid out already, after a gap.
fn Reply.show(edit self, lines: [Text]) {
  if not @lines.is_empty() { @lines.push("") }
  @lines.extend(lines)
}

fn page(text: Str) -> List<Text> { text.lines().map(line => Text(line)) }

pub fn welcome(game: Game, number: Int) -> Reply {
  var reply = Reply {}
  reply.say("LODGERS IN SIX DECADES")
  reply.show(
    paragraph(
      "You have inherited No. {number}, Lantern Street, six times over: its doors open onto every "
        + "decade from the 1920s to the 1970s. You have one toolbox, {jobs_per_turn} jobs a turn and "
        + "{game.turn_limit} turns before the doors close. Leave a happy lodger in every room of every decade."
    )
  )
  reply.show(views.overview(game.history))
  reply.show(
    paragraph(
      "Start with look 1920 and people. Type help for the commands, and rules for how it all works."
    )
  )
  reply.show([views.status(game)])
  reply
}

pub fn respond(edit game: Game, line: Str) -> Reply {
  // A job stands until the player types an undo that means that very job.
  claim every job in old game.history.jobs {
    game.history.jobs.has(job)
      or (command.parse(line, old game.history.house) returns request and match request {
        :work(:named(:undo(named))) => named == job
        :work(:undo_latest) => (old game.history.jobs).last() == job
        else => false
      })
  }

  // Nothing that's typed loses a receipt.
  claim every letting in old game.book.receipts { game.book.receipts.has(letting) }

  // Only ending the turn, or a job or an undo that isn't refused, changes the game.
  claim identical(game, old game)
    or (command.parse(line, old game.history.house) returns request and match request {
      :work(:named(action)) => (old game).refusal(action) is none
      :work(:undo_latest) =>
        (old game.history.jobs).last() is some(job) and (old game).refusal(:undo(job)) is none
      :end_turn => true
      else => false
    })

  // A line with a room's name only ends the turn or the game by way of a job or an undo.
  claim if command.names_a_room(line)
      and (result.is_last or game.turns_ended != old game.turns_ended) {
    command.parse(line, old game.history.house) returns request and request is :work(_)
  }

  var reply = Reply {}
  if line.is_blank() { return reply }
  request = command.parse(line, game.history.house) catch mistake {
    reply.say(mistake.message)
    return reply
  }

  match request {
    :work(order) if action_for(order, game) is some(action) => work(edit game, action, edit reply)
    :imagine(order) if action_for(order, game) is some(action) => imagine(game, action, edit reply)
    :work(_) | :imagine(_) => reply.say(no_such_job)
    :hint => reply.say(hint(game))
    :end_turn => end_turn(edit game, edit reply)
    :house => {
      reply.show(views.overview(game.history))
      reply.show([views.status(game)])
    }
    :look(decade) => reply.show(views.decade_in_full(game.history, decade))
    :people => reply.show(views.people(game.history))
    :book => reply.show(views.rent_book(game))
    :jobs => reply.show(views.standing_jobs(game.history))
    :rules => reply.show(page(rules))
    :help => reply.show(page(commands))
    :quit => reply.is_last = true
  }

  reply
}

// There's none if the order is to undo the latest job, and no job stands.
fn action_for(order: Order, game: Game) -> Action? {
  match order {
    :named(action) => action
    :undo_latest => :undo(try game.history.jobs.last())
  }
}

fn work(edit game: Game, action: Action, edit reply: Reply) {
  proved require if action is :do(job) { not job.lets_in_stranger(game.history.house) }

  rewrites = game.work(action) catch refusal {
    reply.say(excuse(action.job(), refusal))
    return
  }

  reply.say("You {report.headline(action)}.")
  reply.lines.extend(report.changes(game.history, action, rewrites))
  reply.lines.extend(report.rent_changes(game.book, rewrites))
  if game.jobs_left == 0 or game.is_won() {
    end_turn(edit game, edit reply)
  } else {
    reply.show([views.status(game)])
  }
}

// Reports what the action would do, whether or not the player can afford it.
fn imagine(game: Game, action: Action, edit reply: Reply) {
  if obstacle(game.history, action) is some(refusal) {
    reply.say(excuse(action.job(), refusal))
    return
  }

  (history, rewrites) = game.history.imagine(action)
  reply.say("Suppose you {report.headline(action)}.")
  reply.lines.extend(report.changes(history, action, rewrites))
  reply.lines.extend(report.rent_changes(game.book, rewrites))
  reply.say("That would take you from {happy_count(game.history)} happy to {happy_count(history)}.")
}

fn hint(game: Game) -> Text {
  step = hints.next_step(game)
    else return "The house is silent. It can see no way to win from here, though there may be one."

  match step {
    :work(:do(job)) => "The pipes knock out a message: {report.describe(job)}."
    :work(:undo(job)) => "The pipes knock out a message: undo {report.describe(job)}."
    :end_turn => "The pipes knock out a message: end turn."
  }
}

pub fn excuse(job: Job, refusal: Refusal) -> Text {
  when = decade_name(job.decade)
  match refusal {
    :game_over => "The doors have closed."
    :no_jobs_left => "There's no time for another job this turn."
    :too_dear(cost, purse) =>
      "That costs £{cost}, and you have £{purse}. Rent comes in when the turn ends."
    :already_sound(part) => "There's nothing wrong with {part.title} in the {when}."
    :already_planted(plant) => "You've already planted {plant.title} in the {when}."
    :out_of_town(lodger) =>
      "{first_name(lodger)} is only in town in the {span(lodger.from, lodger.until)}."
    :was_evicted(lodger) =>
      "You evicted {first_name(lodger)}, who won't come back unless you undo that."
    :unfit(part) => "Nobody can live there in the {when} until you repair {part.title}."
    :taken_by(lodger) => "{first_name(lodger)} already has the {lodger.room.name} in the {when}."
    :grandparent_evicted(lodger) =>
      "You evicted {lodger.family.first_name}, whose granddaughter {first_name(lodger)} "
        + "won't live here unless you undo that."
    :not_living_here(lodger) => "{first_name(lodger)} doesn't live here in the {when}."
    :no_such_job => no_such_job
  }
}

fn end_turn(edit game: Game, edit reply: Reply) {
  rent = game.end_turn()
  reply.show(["Turn {game.turns_ended} is over. You go round the decades, and collect £{rent}."])
  reply.show(views.overview(game.history))
  reply.is_last = game.is_over()
  reply.show(if reply.is_last { paragraph(ending(game)) } else { [views.status(game)] })
}

fn ending(game: Game) -> Text {
  if not game.is_won() {
    return "The doors close, with {happy_count(game.history)} of {lettings.size} rooms happy. It can be done in {par} turns."
  }

  turns = game.turns_ended.with_noun("turn", "turns")
  "Every window is lit, in all six decades. You win, in {turns} (par is {par}) and with £{game.purse} in hand."
}
