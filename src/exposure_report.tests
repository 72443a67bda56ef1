import ./air { Exchange, whole_share }

test "each part of the smoke is shown under its own name" {
  var air = Air.clean(1)
  air.emit([64_000_000_000])
  air.exchange(Exchange { up: whole_share / 4 })
  air.settle(whole_share / 8)
  air.drift_upper([[none; 4]], [whole_share / 8, 0, 0, 0])
  expect balance(air) == """
    Where the smoke is at the end    kg
    Under the lid                  42.0
    Above the lid                  14.0
    On the ground                   6.0
    Blown out of the valley         2.0
    All that the stoves gave off   64.0

    """
}
