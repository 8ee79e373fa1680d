fn level_of(size: Size?, full: FullSwingMm?) -> Percent {
  Dynamics { full_swing_mm: full, latest_swing_mm: size }.level()
}

test level_of {
  200, 400   => 50
  203, 400   => 50
  399, 400   => 99
  400, 400   => 100
  9000, 50   => 100
  9, 1000    => 0
  0, 50      => 0
  none, 400  => 100
  10, none   => 100
  none, none => 100
}

test scaled {
  100, 20  => 20
  7, 20    => 2
  1, 1     => 1
  101, 60  => 61
  127, 100 => 127
  0, 50    => 0
}
