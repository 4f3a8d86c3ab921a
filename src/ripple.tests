import ./samples { layout_of }

// Steel goes into both frames and bells, and bikes sell 10% more in shift 2.
fn bikes_and_bells() -> Chain {
  layout_of([
    `{"name":"steel","minutes_per_bin":1}`,
    `{"name":"frame","minutes_per_bin":1,"needs":{"steel":2}}`,
    `{"name":"bike","minutes_per_bin":1,"needs":{"frame":1},"sales":[19,21]}`,
    `{"name":"bell","minutes_per_bin":1,"needs":{"steel":1},"sales":[10]}`,
  ]).to_chain()
}

test "each workshop's output is set against the sales that it serves" {
  ripple = Ripple(
    bikes_and_bells(),
    [[40, 17, 19, 9], [60, 23, 21, 11]],
    [[40, 17, 19, 9], [50, 20, 19, 10]],
  )
  expect ripple.orders == [29, 31]
  expect ripple.upstream.map(stage => stage.workshop) == ["w2", "w3", "w1", "w0"]
  expect ripple.upstream.map(stage => stage.tier) == [0, 0, 1, 2]
  expect ripple.upstream.map(stage => stage.made_if_steady)
    == [[19, 19], [9, 10], [17, 20], [40, 50]]
  expect ripple.upstream.map(stage => stage.sales_swing_percent) == [10.0, 0.0, 10.0, 8.0]
  expect ripple.upstream.map(stage => stage.output_swing_percent) == [10.0, 20.0, 30.0, 40.0]
  expect ripple.upstream.map(stage => stage.amplification) == [1.0, none, 1.5, 2.5]
}

test "one shift has no swing, and nor has a workshop that makes nothing" {
  first: List<List<Int>> = [[40, 17, 19, 9]]
  expect Ripple(bikes_and_bells(), first, first).upstream.all(stage => stage.amplification is none)

  nothing: List<List<Int>> = [[0, 0, 0, 0], [0, 0, 0, 0]]
  expect Ripple(bikes_and_bells(), nothing, nothing).upstream[0].amplification == 0.0
}

test "the deepest chain's demand doesn't overflow" {
  var workshops: List<Text> = [`{"name":"p0","minutes_per_bin":1}`]
  for tier in 1..40 {
    workshops.push(
      "\{\"name\":\"p{tier}\",\"minutes_per_bin\":1,\"needs\":\{\"p{tier - 1}\":10},\"sales\":[9,11]}"
    )
  }

  built = layout_of(workshops.map(parts => parts[..])).to_chain()
  ripple = Ripple(
    built,
    [List.filled(40, 1), List.filled(40, 1)],
    [List.filled(40, 1), List.filled(40, 2)],
  )
  expect ripple.upstream[39].sales_swing_percent == 20.0
  expect ripple.upstream[0].amplification == 0.5 and ripple.upstream[39].amplification == 0.0
}

test "a change in output counts from its lowest to its highest, and a half rounds up" {
  expect amplification([5, 8, 1], [5, 5, 5], [5.0, 7.0, 6.0]) == 3.5
  expect amplification([0, 23], [0, 0], [20.0, 40.0]) == 1.2
  expect amplification([0, 1], [0, 0], [20.0, 40.0]) == 0.1
  expect amplification([0, 1], [0, 0], [20.0, 41.0]) == 0.0
}

test "a change in sales too small to show as a swing has no amplification" {
  built = layout_of([
    `{"name":"bolt","minutes_per_bin":1,"sales":[0,1]}`,
    `{"name":"beam","minutes_per_bin":1,"needs":{"bolt":10}}`,
    `{"name":"shed","minutes_per_bin":1,"needs":{"beam":10},"sales":[30]}`,
  ]).to_chain()
  bolts = Ripple(built, [[9, 1, 1], [10, 1, 1]], [[9, 1, 1], [9, 1, 1]]).upstream[2]
  expect bolts.sales_swing_percent == 0.0 and bolts.amplification is none
}
