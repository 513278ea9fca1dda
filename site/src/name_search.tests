fn free(name: Str) -> Candidate { Candidate { id: name, name, obstacle: none } }
fn gone(name: Str) -> Candidate { Candidate { id: name, name, obstacle: "{name} has left." } }

test "a whole name that's typed without its macron doesn't stand for a longer one" {
  people = [free("Hemi Walker"), gone("Hēmi")]
  expect obstacle_to(best_first(people, each("hemi", "HE\u{304}MI\u{a0}"))) == "Hēmi has left."
  expect obstacle_to(best_first(people, each("hem", "hemi w", "Pat", ""))) is none
}

test "a name that was saved with odd spacing is found as it's shown" {
  name = each("Ian  Reid", "Ian\u{a0}Reid")
  matches = best_first([free("Brian Reid"), free(name)], "Ian Reid")
  expect matches.map(it => it.person.name) == [Text(name), "Brian Reid"]
}

test "on an old roll that has a name twice, it means the one who can be picked" {
  matches = best_first([gone("Pat"), free("pat ")], "Pat")
  expect matches.map(it => it.person.name) == ["pat ", "Pat"] and obstacle_to(matches) is none
}
