test "a number is endless just if its run has an endless one, for every run of a few numbers" {
  count = each(2..20)
  (asker, looping) = (count - 1, each(0..count - 1))
  for start in 0..count {
    for end in start..count {
      var needs = List.filled(count, List<Run>())
      needs[looping].push(Run { start: looping, end: looping + 1 })
      needs[asker].push(Run { start, end })
      expect endless(needs) == List.filled_by(count, number => {
        number == looping or (number == asker and start <= looping < end)
      })
    }
  }
}

expect endless([]).is_empty()
expect endless([[Run { start: 0, end: 1 }]]) == [true]
