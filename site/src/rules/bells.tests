import ./founding

const sample_town = founding.found(2)

test "sliding the runs needs the same buses as planning afresh" (bells: [Bell; 6]) {
  var changed = sample_town
  for number, bell in bells { changed.schools[number].bell = bell }
  expect buses_needed(Plan(sample_town), bells) == Plan(changed).duties.size
}
