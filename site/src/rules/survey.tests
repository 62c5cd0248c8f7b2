import ./engineer
import ./grid { Spot }
import ./plots { Plot }

fn surveyed(plot: Plot, commands: [Command]) -> Outlook {
  var outlook = Outlook(Works(plot))
  for command in commands { outlook.obey(command) }
  outlook.look_ahead()
  outlook
}

// Waits for the end of a standing survey, and checks each tick against what it first said.
fn expect_it_to_come_true(edit outlook: Outlook) {
  :standing(said) = copy outlook.survey else panic("no survey stands")
  for k, lean in said.leans {
    expect outlook.leans_ahead() == said.leans[k..] and outlook.works.verdict() == :leaning
    outlook.step()
    expect outlook.works.tower.lean == lean
  }

  works = outlook.works
  expect outlook.survey == :absent and outlook.leans_ahead().is_empty()
  expect (works.verdict(), works.day(), works.tower.lean, works.tower.weights)
    == (said.ending.verdict, said.ending.day, said.ending.lean, said.ending.weights)
  expect said.leans.size == 1200 or (said.leans.size < 1200 and works.verdict() != :leaning)
}

test "left alone, each tower does just what the survey said, whenever it was made" {
  set_time_limit(120s)
  var outlook = Outlook(Works(each(Plot.meadow, Plot.harbor, Plot.marsh)))
  for _ in 0..each(0, 19) { outlook.step() }
  outlook.look_ahead()
  expect_it_to_come_true(edit outlook)
}

const in_clay = [80, 83, 86, 89].map(column => Command.bite(Spot { column, row: 34 }))

test "a survey allows for the bites on order, and stands while they're made" {
  var outlook = surveyed(:meadow, in_clay)
  expect_it_to_come_true(edit outlook)
  expect outlook.works.ground.spoil.size == 20
}

test "a survey lapses at any order that's accepted, and undoing that doesn't bring it back" {
  var outlook = surveyed(:meadow, [:add_weight])
  outlook.obey(each(Command.add_weight, Command.lift_weight, in_clay[0]))
  expect outlook.survey == :lapsed and outlook.leans_ahead().is_empty()
  outlook.obey(if outlook.works.tower.weights == 0 { :add_weight } else { :lift_weight })
  for _ in 0..1201 { outlook.step() }
  expect outlook.survey == :lapsed
}

test "a survey stands through a seventh weight, a fifth bite, or lifting a weight that isn't on" {
  order = each(Command.add_weight, Command.lift_weight, in_clay[0])
  accepted = match order {
    :add_weight => 6
    :lift_weight | :stop_drill => 0
    :bite(_) => 4
  }

  var outlook = surveyed(:marsh, List.filled(accepted, order))
  outlook.obey(order)
  expect_it_to_come_true(edit outlook)
}

test "a stop makes a survey lapse just if it calls off a bite, and the next survey allows for it" {
  set_time_limit(120s)

  // The only bite is made at the 11th tick. Until then it's waiting, or the drill is on its way.
  ticks = each(0, 1, 10, 11, 40)
  var outlook = surveyed(:meadow, in_clay[..1])
  for _ in 0..ticks { outlook.step() }
  outlook.obey(:stop_drill)
  expect (outlook.survey == :lapsed) == (ticks < 11)

  outlook.look_ahead()
  outlook.obey(:stop_drill)
  expect_it_to_come_true(edit outlook)
  expect outlook.works.ground.spoil.size == (if ticks < 11 { 0 } else { 5 })
}

test "an order doesn't make a survey lapse if there is none" {
  var outlook = Outlook(Works(:meadow))
  outlook.obey(:add_weight)
  expect outlook.survey == :absent and outlook.survey_count == 0
}

test "surveying again replaces the last one, and looks 60 days on from then" {
  var outlook = surveyed(:meadow, [])
  for _ in 0..50 { outlook.step() }
  outlook.look_ahead()
  expect outlook.survey is :standing(forecast) and forecast.ending.day == 63
  expect outlook.leans_ahead().size == 1200 and outlook.survey_count == 2
}

test "the engineer's game is the very same with surveys, which her orders make lapse" {
  set_time_limit(120s)
  var outlook = Outlook(Works(each(Plot.meadow, Plot.marsh))), plain = copy outlook.works
  var surveys = 0, lapses = 0
  while plain.verdict() == :leaning {
    if plain.now() % 150 == 7 {
      outlook.look_ahead()
      surveys += 1
    }

    if engineer.work_a_tick(edit plain) is some(command) {
      if outlook.survey is :standing(_) { lapses += 1 }
      outlook.obey(command)
      expect outlook.survey == (if surveys == 0 { Survey.absent } else { Survey.lapsed })
    }

    outlook.step()
  }

  expect outlook.works.verdict() == :safe and outlook.works.watch == plain.watch
  expect outlook.works.ground.cells == plain.ground.cells and lapses > 2

  // A safe tower can't be surveyed.
  outlook.look_ahead()
  expect outlook.survey == :absent and outlook.survey_count == surveys
}

test "a fallen tower can't be surveyed" {
  var outlook = surveyed(:marsh, [])
  expect_it_to_come_true(edit outlook)
  outlook.look_ahead()
  expect outlook.works.verdict() == :fallen and outlook.survey == :absent
  expect outlook.survey_count == 1
}
