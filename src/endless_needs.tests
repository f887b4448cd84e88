test "a number is endless just if its run has an endless one, for every run of a few numbers" {
  count = each(2..20)
  (asker, looping) = (count - 1, each(0..count - 1))
  for start in 0..count {
    for end in start..count {
      var needs = List.filled(count, List<Run>())
      needs[looping].push(Run { start: looping, end: looping + 1 })
      needs[asker].push(Run { start, end })
      expect leads_to_cycle(needs) == List.filled_by(count, number => {
        number == looping or (number == asker and start <= looping < end)
      })
    }
  }
}

expect leads_to_cycle([]).is_empty()
expect leads_to_cycle([[Run { start: 0, end: 1 }]]) == [true]

test "a need takes in all of its group but the exceptions, and nothing of the groups beside it" {
  looping = Item { group: each(0..3), position: each(0..3) }
  except = each(List<Int>(), [0], [2], [2, 0], [1, 2, 0])
  asker = Item { group: 3, position: 0 }
  found = find([3, 3, 3, 1], item => {
    if item == asker { return [Need { group: 1, except }] }
    others = [0, 1, 2].filter(position => position != item.position)
    if item == looping { [Need { group: item.group, except: others }] } else { [] }
  })

  is_needed = looping.group == 1 and not except.has(looping.position)
  expect found == if is_needed { [looping, asker] } else { [looping] }
}
