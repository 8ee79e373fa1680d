fn level_of(size: Size?, full: FullSwingMm?) -> Percent {
  Dynamics { full_swing_mm: full, latest_swing_mm: size }.level()
}

test level_of {
  200, 400   => 50
  203, 400   => 50
  399, 400   => 99
  400, 400   => 100
  9000, 50   => 100
  9, 1000    => 0
  0, 50      => 0
  none, 400  => 100
  10, none   => 100
  none, none => 100
}
