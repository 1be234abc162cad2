import random
import ./fixtures { ada, random_job, tess }
import ./house { House }
import ./player { answer, transcript }

test "imagining a job reports it, and changes nothing" {
  before = Game(House { lodgers: [ada, tess] }, 3)
  var game = copy before
  text = answer(edit game, "imagine evict ada 1930")
  expect text.contains("Tess never moves") and text.ends_with("from 4 happy to 1.")
  expect answer(edit game, "imagine evict ada 1950") == "Ada doesn't live here in the 1950s."
  expect game.history.facts == before.history.facts and game.history.jobs == []
  expect game.purse == before.purse and game.jobs_left == 3
}

test "in a careless game, the rent that's announced is paid once and every line fits" (seed: Int) {
  var game = deal.new_game(seed), rng = random.new(seed)
  var announced = 0, ever_happy = Set<(Int, Int)>()
  while not game.is_over() {
    job = report.describe(random_job(game.history, edit rng))
    look = "look {1920 + 10 * rng.below(6)}"
    typed: [Str] = [
      job,
      job,
      job,
      job,
      "imagine {job}",
      "undo",
      "imagine undo",
      look,
      "end",
      "book",
      "jobs",
      "people",
      "house",
      "help",
      "rules",
    ]
    for line in respond(edit game, typed[rng.below(typed.size)]).lines {
      expect line.char_count() < 80
      (_, some(amount)) = line.cut_text("and collect £") else continue
      announced += amount.trim_suffix(".").to_int() else panic("it's a number")
      for each in lettings.filter(each => each.is_happy(game.history)) {
        _ = ever_happy.add((each.decade, Int(each.room)))
      }
    }
  }

  expect announced == ever_happy.keys().sum(((decade, room)) => [2, 3, 1][room] + decade)
}

test "quit or end with a room's name is a mistake, and the turn goes on" {
  mistakes = ["quit the attic", "end attic", "end turn cellar", "parlour quit"]
  var game = deal.new_game(1)
  for line in mistakes {
    expect respond(edit game, line)
      == Reply { lines: ["I don't know that command. Type help for a list."], is_last: false }
  }

  expect answer(edit game, "house")
    .ends_with("Turn 1 of 7 | 3 jobs left | £10, and £6 due | 3 of 18 happy")
  expect answer(edit game, "end the turn")
    .ends_with("Turn 2 of 7 | 3 jobs left | £16, and £0 due | 3 of 18 happy")
}

test "a job that makes no sense is refused in words, and costs nothing" {
  typed = [
    "repair roof 1920", "evict ada 1940", "plant apple 1920", "plant apple 1920", "look at the 20s",
  ]
  expect transcript(1, typed) == """
    There's nothing wrong with the roof in the 1920s.

    Ada doesn't live here in the 1940s.

    You plant an apple tree in the 1920s, for £2.
      1920s      The garden gets an apple tree, because of your planting.
      1930s-40s  The apple tree bears fruit, because the garden gets an apple tree
                 in the 1920s.

    Turn 1 of 7 | 2 jobs left | £8, and £6 due | 3 of 18 happy

    You've already planted an apple tree in the 1920s.

    THE 1920s
    Attic    Walter is happy.
        here Walter Marsh, novelist, 1920s-30s: wants quiet, booked, has an heir
      asking Cecil Bell, night nurse, 1920s-30s: wants quiet, has an heir
    Parlour  Vera is happy.
        here Vera Usher, retired vicar, 1920s-30s: wants warmth, gardening, booked,
             has an heir
      asking Tom Webb, old sailor, 1920s-30s: wants warmth, has an heir
    Cellar   Saul is happy.
        here Saul Gold, trombonist, 1920s: wants warmth, noisy, booked
      asking Hugo Vane, night nurse, 1920s-30s: wants quiet, has an heir
    Garden   A young apple tree.
    Prices   Plant £2, lease £1, evict £3.
    """
}

test "help lists the commands" {
  expect transcript(1, ["help"]) == """
    repair roof 1920   or the boiler, drains, ceiling, walls or floor
    plant apple 1930   or roses, or a poplar
    lease NAME 1940    give someone who's in town the room that they're after
    evict NAME 1950    turn a lodger out from that decade on
    undo JOB           go back and don't do a job; undo alone means the latest
    imagine JOB        see what a job would rewrite, for free
    imagine undo JOB   the same for an undo, with or without its JOB
    jobs               the jobs that stand, and what each costs to undo
    hint               ask the house what it would do or undo next
    end                end the turn early, and collect the rent
    house              every room in every decade
    look 1930          one decade in full, with who's asking for a room, and prices
    people             everyone who may ever come to the door
    book               the rent book
    rules              how one decade leads to the next
    help, quit
    """
}

test "rules tells how one decade leads to the next" {
  expect transcript(1, ["rules"]) == """
    THE HOUSE  The attic needs the roof, the parlour needs the boiler and the
    cellar needs the drains. Leave one broken, and by the next decade its room
    is ruined. Nothing mends itself. A repair lasts until the next bad luck,
    and costs less the earlier you do it.

    LODGERS  A happy lodger stays for as long as they're in town, unless you've
    leased their room to someone else. An unhappy one pays nothing, and leaves
    when the decade ends. Those who are booked come by themselves if their room
    is free in their first decade, and the rest need a lease. Keep a lodger
    happy through their last decade, and their heir, a granddaughter, comes to
    the same room thirty years later if it's free. You can also give her a
    lease for any decade that she's in town, even if her grandparent was never
    happy here. But she never moves in while their eviction stands.

    HABITS  A noisy lodger spoils the quiet of the rooms above and below. After
    a handy one, the boiler can't give out for a decade. A gardening one keeps
    the roses going into the next decade.

    THE GARDEN  Roses bloom at once, for two decades. An apple tree takes a
    decade to grow, and bears for two. A poplar takes a decade and stands for
    three. It keeps gales off the roof, but its roots crack the drains twenty
    years after it's planted.

    RENT  You collect it when a turn ends. Each room pays once for each decade,
    however often you rewrite who lived there.

    UNDOING  A job stands until you undo it, in any turn. An undo is one of the
    turn's jobs, and costs the job's price again. Nothing is refunded, and rent
    stays collected. You can't undo an undo, but you can do the job again. Your
    other jobs all stand, even if they're now pointless, and take effect again
    when they can. Of two leases for one room and decade, the one that you gave
    first wins. An undone eviction never happened.
    """
}
