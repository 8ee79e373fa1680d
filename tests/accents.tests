import ../waving { Hand }
import ./stage { Stage, even_part }

test "a smooth waltz of one big swing and two small ones keeps both figures on the beat" {
  var stage = Stage.new([even_part(60, 480, 16), even_part(650, 480, 16)]), hand = Hand.new()
  hand.add_phrase(2.0, List.filled(24, 1.0), List.filled_by(24, i => [0.3, 0.15, 0.15][i % 3]))
  stage.follow(edit hand, 20.0)
  for times in stage.landings {
    expect times.size == 16
    for i, time in times { expect (time - F64(4 + i)).abs() < 0.05 }
  }
}
