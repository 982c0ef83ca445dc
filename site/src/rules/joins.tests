import ./body { usual_build }
import ./sample { class_in_a_row }

fn half(depth: Depth) -> Half { Half { id: 0, depth, build: usual_build } }

fn join_of(upper: Depth, lower: Depth) -> Join { Join { upper: half(upper), lower: half(lower) } }

test "two cuts through the straight part of a sweater fit" {
  expect join_of(600, 710).fault() is none
  expect join_of(600, 710).sliver() == 110
}

test "a millimeter's difference is a mismatch" {
  var wider = half(710)
  wider.build.set_width(:arms, 73)
  expect Join { upper: half(600), lower: wider }.fault() == :mismatch(:arms, 72, 73)
}

test "a round head is narrower near the top" {
  expect join_of(60, 160).fault() == :mismatch(:head, 294, 330)
}

test "a chin can sit on shoulders, but half a face can't, and nor can a chin sit on a chest" {
  expect join_of(380, 490).fault() is none
  expect join_of(350, 490).fault() == :nothing_below(:head)
  expect join_of(380, 530).fault() == :nothing_above(:body)
}

test "half an ear is reported before a width" {
  expect join_of(300, 400).part_fault(:head) is some(:mismatch(..))
  expect join_of(300, 400).fault() == :nothing_below(:ears)
}

test "the eyes above and below the cut have to add up to a centimeter" {
  expect join_of(234, 274).fault() is none
  expect join_of(234, 275).fault() == :missing([:eyes])
}

test "any other fault of height is reported before a missing face" {
  expect join_of(220, 410).fault() == :too_thick(190)
  expect join_of(230, 300).fault() == :nothing_above(:ears)
  expect join_of(300, 410).fault() == :nothing_below(:ears)
  expect join_of(270, 440).fault() == :nothing_below(:head)
}

test "only a little hair or a sole can be left at the empty column" {
  expect Join { upper: none, lower: half(80) }.fault() is none
  expect Join { upper: none, lower: half(90) }.fault() == :nothing_above(:head)
  expect Join { upper: half(1220), lower: none }.fault() is none
  expect Join { upper: half(1210), lower: none }.fault() == :nothing_below(:legs)
}

test "a sliver is from 3 to 18 cm" {
  expect join_of(1000, 990).fault() == :repeats(10)
  expect join_of(1000, 1000).fault() == :too_thin(0)
  expect join_of(1000, 1029).fault() == :too_thin(29)
  expect join_of(1000, 1030).fault() is none
  expect join_of(1000, 1180).fault() is none
  expect join_of(1000, 1181).fault() == :too_thick(181)
}

test "a child can come out with no head, or with two" {
  expect join_of(220, 900).heads() == 0
  expect join_of(221, 900).heads() == 1
  expect join_of(900, 220).heads() == 1
  expect join_of(900, 219).heads() == 2
  expect Join { upper: none, lower: none }.heads() == 0
}

test "a level row has twelve heads either way" {
  expect head_count(class_in_a_row, each(:printed, :swapped)) == 12
}

test "a chin that sits on a second head isn't a mismatch, since both ends look whole" {
  expect join_of(430, 70).part_fault(:head) is none
  expect join_of(430, 70).fault() == :repeats(360)
}
