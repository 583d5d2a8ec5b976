import ./helpers { blank }
import ./reading { Picoliters }
import ./record { Record }

fn of_flows(thousandths: [Int]) -> Chart {
  history = List.filled_by(thousandths.size, k => Reading {
    ..blank(k + 1),
    flow: Picoliters.units(thousandths[k]),
  })

  Chart.of(history, :flow)
}

fn labels(thousandths: [Int]) -> Text {
  of_flows(thousandths).levels.map(level => level.label).join(" ")
}

test "each chart has its own round scale, which includes zero" {
  expect labels([526_030, 1_142_820]) == "0 500 1000 1500"
  expect labels([600, -620, -780, 460]) == "-1 0 1"
  expect labels([-620, -780]) == "-1.0 -0.5 0.0"
  expect labels([2]) == "0.000 0.001 0.002"
  expect labels([0]) == "0 1" and labels([]) == "0 1"
  expect Chart.of([Reading { ..blank(1), cells_out: 1 }], :cells_out).levels
      .map(level => level.label)
    == ["0", "1"]
}

test "zero and every value are on the scale, in their order" (thousandths: List<i32>) {
  values = thousandths.map(flow => F64(flow) / 1000.0)
  scale = Scale.of(values, :flow)
  for value in values + [0.0] {
    expect top - 0.01 < scale.y(value) < bottom + 0.01
    expect (scale.y(value) > scale.y(0.0)) == (value < 0.0)
  }
}

test "a flow that reverses goes below zero" {
  chart = of_flows([500, -1000, 1000])
  expect chart.levels.map(level => (level.label, level.y))
    == [("-1", 66.0), ("0", 39.0), ("1", 12.0)]
  expect chart.line == "M38.3 25.5h0L40.7 66.0L43.0 12.0"
}

test "oxygen per cell has a gap where no cell left" {
  history =
    List.filled_by(3, k => Reading { ..blank(k + 1), cells_out: (k + 1) % 2, oxygen_out: 3 - k })
  expect Chart.of(history, :oxygen).line == "M38.3 12.0h0M43.0 48.0h0"
}

test "in a long lesson, a chart has only the last two minutes" {
  var record = Record()
  for second in 1..=2501 {
    is_old = second <= 2381
    record.add(Reading {
      ..blank(second),
      flow: if is_old { 900 } else { 3 },
      actions: if second % 2381 < 2 { [:work] } else { [] },
    })
  }

  chart = Chart.of(record.history(1), :flow)
  expect (chart.from, chart.to, chart.levels.last()?.label) == (2381, 2501, "3")
  expect chart.line.split('L').list().size == 120 and chart.line.ends_with("L316.0 12.0")
  expect chart.flags.map(flag => flag.second) == [2382]
}

test "a chart marks a pinch and its release" {
  history = List.filled_by(95, k => Reading {
    ..blank(k + 1),
    actions: match k + 1 {
      21 => [:pinch]
      51 => [:release]
      else => []
    },
  })

  chart = Chart.of(history, :width)
  expect chart.flags.map(flag => "{flag.deed.name} {flag.x.to_fixed(0)}")
    == ["pinch 85", "release 155"]
  expect chart.captions.map(
    caption => "{reading.names(caption.deeds)} {caption.start().to_fixed(0)}"
  ) == ["pinch 85", "release 155"]
}

test "each of one second's actions has its own part of the flag" {
  flags = Chart.of([Reading { ..blank(1), actions: [:work, :bypass] }], :flow).flags
  expect flags.map(flag => (flag.deed.name, flag.from, flag.to))
    == [("work", 12.0, 39.0), ("bypass", 39.0, 66.0)]
}

test "every action is named, and no caption overlaps another" (done: List<(u8, Deed)>) {
  history = List.filled_by(120, k => Reading {
    ..blank(k + 1),
    actions: Deed.all.filter(
      deed => done.any(((second, other)) => Int(second) * 7 % 120 == k and other == deed)
    ),
  })

  captions = Chart.of(history, :flow).captions
  for (_, deed) in done { expect captions.any(caption => caption.deeds.has(deed)) }
  var free = left
  for caption in captions {
    expect free <= caption.start()
    free = caption.start() + caption.width()
  }

  expect free < right + 0.01
}
