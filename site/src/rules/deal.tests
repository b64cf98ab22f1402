import ./outcome
import ./traits { Habit, Topic }

// The habits of `who` that the clerk can't find on any partner in their papers.
fn unexplained(day: Day, who: Character) -> List<Habit> {
  applicant = day.applicant(who)
  shown = Topic.all.filter_map(topic => applicant.shows(topic))
  declared = [applicant.on_paper] + [applicant.earlier].filter_map(it => it)
  shown.filter(habit => declared.all(partner => not partner.habits.has(habit)))
}

// A detective who sees only papers and answers, and knows that a swap always leaves a clue.
fn is_possible(day: Day, witch: Character, animal: Character) -> Bool {
  (hers, its) = (unexplained(day, witch), unexplained(day, animal))
  if day.applicant(witch).on_paper == animal { return hers.is_empty() and its.is_empty() }

  hers.size + its.size > 0
    and hers.all(habit => animal.habits.has(habit))
    and its.all(habit => witch.habits.has(habit))
}

fn solutions(day: Day, witches: [Character], animals: [Character]) -> List<List<Pair>> {
  witch = witches.first() else return [[]]
  var found = List<List<Pair>>()
  for animal in animals.filter(it => is_possible(day, witch, it)) {
    for rest in solutions(day, witches[1..], animals.filter(it => it != animal)) {
      found.push([Pair { witch, animal }] + rest)
    }
  }

  found
}

test "every day can be dealt, and its evidence has just one explanation" {
  set_time_limit(120s)
  for number in 1..=last_day {
    day = deal(number)
    queue = day.queue()
    truth = queue.map(pair => Pair { ..pair, animal: day.applicant(pair.witch).bonded })
    expect solutions(day, queue.map(it => it.witch), queue.map(it => it.animal)) == [truth]

    // Several pairs have swapped, and at least one hasn't.
    expect 4 <= day.secrets().size < queue.size

    formers = day.applicants.values().filter_map(it => it.earlier)
    expect formers.size == 6 and Set.of(formers).size == 6 and formers.all(who => not day.has(who))
    expect day.applicants.all((who, it) => it.earlier?.kind != who.kind)
  }
}

test "on every day, it's a mistake to let every swap stand, and a mistake to let none" {
  set_time_limit(120s)
  for number in 1..=last_day {
    day = deal(number)
    bonds = day.queue().map(pair => Pair { ..pair, animal: day.applicant(pair.witch).bonded })
    expect bonds.sum(fortune.hearts_together) < outcome.most_hearts(day)
    expect day.queue().sum(fortune.hearts_together) < outcome.most_hearts(day)
  }
}
