import ./plots { honest_plot }

test "a line is never pitched twice, even turned round" {
  var rng = random.new(1)
  pitches = pitch([:bond(:rex, :married, :blair)], edit rng)
  expect pitches.size == revelation.all().size - 2
  expect not pitches.has(:bond(:blair, :married, :rex))
}

test "a twist keeps the plot possible, but needs a new tree" {
  var rng = random.new(each(0..20))
  plot = honest_plot(4, edit rng)
  :possible(tree) = decide_and_pare(plot) else panic("an honest plot is possible")
  line = twist(plot, tree, pitch(plot, edit rng)) else panic("a short plot has room for a twist")
  expect not tree.satisfies(line)
  expect decide_and_pare(plot + [line]) is :possible(_)
}

test "a plant breaks the plot, but clashes with no single line" {
  var planted = 0
  for seed in 0..20 {
    var rng = random.new(seed)
    plot = honest_plot(7, edit rng)
    line = plant(plot, pitch(plot, edit rng), 4) else continue
    planted += 1
    expect decide_and_pare(plot + [line]) is :impossible(clash)
      and clash.lines.size >= 4
      and clash.lines.has(line)
    for earlier in plot { expect decide_and_pare([earlier, line]) is :possible(_) }
  }

  expect planted >= 10
}

test "a blunt contradiction is no plant" {
  plot: List<Revelation> = [:bond(:rex, :older, :blair), :bond(:blair, :older, :victor)]
  pitches: List<Revelation> = [
    :bond(:blair, :older, :rex),
    :bond(:blair, :same, :rex),
    :bond(:victor, :parent, :rex),
  ]
  expect plant(plot, pitches, 3) == pitches[2]
  expect plant(plot, pitches, 4) is none
}
