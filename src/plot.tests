import ./fixtures { good_b, loosening, through }
import ./screens { drawn }

test "a good curve ends inside the box" {
  picture: List<Str> = [
    "  52                    ⠈        ⡏⠉⠉⠉⡀⠉⠉⠉⢹",
    "  45 ⠂ ⠂ ⠂ ⠂ ⠂ ⠂ ⠂ ⠂ ⠂ ⠂⠈⠂ ⠂ ⠂ ⠂ ⠓⠒⣠⠜⠁⠒⠒⠒⠚ ⠂",
    "                        ⠈        ⢠⠖⠁",
    "                        ⠈      ⢀⠖⠁",
    "                        ⠈    ⢀⠔⠁",
    "                        ⠈  ⢀⡔⠉",
    "                        ⠈⢀⡴⠁",
    "   8 ⠄ ⠄ ⠄ ⠄ ⠄ ⠄ ⠄ ⠄ ⠄ ⢀⡴⠃ ⠄ ⠄ ⠄ ⠄ ⠄ ⠄ ⠄ ⠄ ⠄",
    "   0 ⠤⠤⠤⠤⠤⠤⠤⠤⠤⠤⠤⠤⠤⠤⠤⠤⠤⠴⠋⠈",
    "  Nm rundown 600°       ▲ seat, rise 60°",
  ]
  expect drawn(through(good_b)).lines() == picture
}

test "a kick is drawn, but it isn't the seat" {
  picture: List<Str> = [
    "  52",
    "  45 ⠂ ⠂ ⠂ ⠂ ⠂ ⠂ ⠂ ⠂ ⠂ ⠂ ⠂ ⠂ ⠂ ⠂ ⠂ ⠂ ⠂ ⠂ ⠂ ⠂",
    "",
    "     ⡀",
    "     ⡇",
    "     ⡇",
    "     ⡇",
    "   8 ⡇ ⠄ ⠄ ⠄ ⠄ ⠄ ⠄ ⠄ ⠄ ⠄ ⠄ ⠄ ⠄ ⠄ ⠄ ⠄ ⠄ ⠄ ⠄ ⠄",
    "   0 ⡧⠤⠤⠤⠤⠤⠤⠤⠤⠤⠤⠤⠤⠤⠤⠤⠤⠤⠤⠤",
    "  Nm rundown 600°",
  ]
  expect drawn(through([(0, 0), (2, 30), (4, 1), (600, 1)]), start_angle: 5).lines() == picture
}

test "a loosening says how far it went" {
  expect drawn(through(loosening)).contains("◀ 90° backward")
}

test "a tightening that's then backed off still shows its rundown and rise" {
  picture = drawn(through(good_b + [(650, 0)]))
  expect picture.contains("rundown 600°") and picture.contains("rise 60°")
}

test "a bolt that hasn't seated has only a rundown" {
  picture = drawn(through([(100, 1), (400, 1)]))
  expect picture.contains("rundown 300°") and not picture.contains("seat")
}

test "any samples can be drawn at any size" (samples: List<Sample>, columns: u8, rows: u8) {
  expect drawn(samples, (columns, rows % 40), each(0, 15)) succeeds
}
