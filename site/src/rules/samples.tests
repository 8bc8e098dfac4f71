import ./layout { lay_out }

test "each sample has just the flags that its label promises" {
  expect lay_out(Sample.workshop.plan()).map(laid => laid.flag_count()) == [0, 0]
  expect lay_out(Sample.corridor.plan())[0].flags.map(flag => flag.problem) == [:hits(0), :hits(1)]
  plant_room = lay_out(Sample.plant_room.plan())[0]
  expect plant_room.is_over_limit and plant_room.flags.is_empty()
  expect lay_out(Sample.warehouse.plan()).map(laid => (laid.total_bend, laid.flag_count()))
    == [(2100, 0), (2700, 0)]
}
