import big { Integer }
import ./model { Few, Local, Resident }

type Village = List<(Local, Few)> where it.size <= 3
type Villages = List<Village> where 2 <= it.size <= 4

fn tally_of(groups: [List<Resident>], question: Question) -> Tally {
  interpreted = groups.count(group => {
    not question.direct_only
      and model.has_an_interpreter(group)
      and not model.shares_a_language(group)
  })

  Tally {
    groups: Integer.from_int(groups.size),
    direct: Integer.from_int(groups.count(group => model.shares_a_language(group))),
    interpreted: Integer.from_int(interpreted),
  }
}

test "each count is that of listing the groups, and seeing where their members live" (
  villages: Villages,
  direct_only: Bool,
) {
  set_time_limit(120s)
  places = List.filled_by(villages.size, at => Place {
    name: "Village {at}",
    population: model.cohorts(villages[at]),
  })

  for size in 2..=4 {
    question = Question { size, direct_only }
    groups = model.groups_with_homes(villages.map(village => model.residents(village)), size)
    found = breakdown(places, question)
    expect found.all == tally_of(groups.map(group => group.1), question)
    expect found.spanning
      == tally_of(groups.filter(group => group.0.size > 1).map(group => group.1), question)
    expect found.inside
      == tally_of(groups.filter(group => group.0.size == 1).map(group => group.1), question)

    expect 2 * found.pairs.size == villages.size * (villages.size - 1)
    for pair in found.pairs {
      homes = Set.of([Int(pair.first), Int(pair.second)])
      expect pair.tally
        == tally_of(groups.filter(group => group.0 == homes).map(group => group.1), question)
    }
  }
}

expect every_two(4) == [(0, 1), (0, 2), (0, 3), (1, 2), (1, 3), (2, 3)]
