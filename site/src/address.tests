import ./judge { Pair }
import ./program { DanceNumber }
import ./samples { five_in_a_loop, garland, landmark_at, ring_at, six_for_june, solved }

// These two were written by another program, from the format's description. If their tests fail,
// links that have been sent would break, so mend the code and leave them alone.
const june = "AEDACBD2AMQAOBD2AMQAKAIDZUCEYBYDZUCEYBYAAJZQITAHAJZQITAHAAA4MAZAA4A4MAZABEAAE4YB"
  + "6QDQE4YB6QDQAA6NAH2AOA6NAH2AOAAMKNUXQIDGN5ZCASTVNZSQ"

const summer = "AEBQCAMAARPQUAMAARPQSAIBUEBKECIBUEBKECAAALGAC4YJATGAIZILAMAAICYBZBMACAWTAQMUUAQD"
  + "6AAQUTYWHRRD5Q4JOTB2SPBPMI7CAJRA4WSI6IBDGE7Q"

expect code_of(six_for_june()) == june and dance_in(june) == six_for_june()

test "a code from the first release gives the dance that it always did" {
  dance = dance_in(summer) else panic("it holds a dance")
  expect dance.title == "<b>Été</b> & 夏 #1?" and code_of(dance) == summer
  expect dance.puzzle.start
    == [ring_at(-416, 319, 9), ring_at(-383, -126, 8), ring_at(428, 325, 11)]
  expect dance.puzzle.solution
    == [ring_at(-416, 319, 10), ring_at(-383, -126, 9), ring_at(-84, -429, 9)]
  expect dance.puzzle.roles.map(role => role.has_maypole) == [true, true, false]
  expect dance.puzzle.roles.map(role => role.spin) == [:clockwise, :counterclockwise, :clockwise]
  expect dance.puzzle.plan.partners == [Pair { first: 0, second: 1 }, Pair { first: 1, second: 2 }]
  expect dance.puzzle.plan.landmarks.map(
    it => (it.kind, it.circle.center.x, it.circle.center.y, it.circle.radius)
  ) == [(:tower, 0, 0, 150), (:tree, 235, -344, 88), (:well, -77, 249, 74), (:stall, 208, -534, 79)]
}

fn remade(number: DanceNumber, title: Title) -> Homemade {
  won = solved(number)
  Homemade.of(title, Square.of(won.layout()), won.puzzle.start)
    else panic("the workshop refused it")
}

test "any numbered dance can be made by hand, under any title, and read back" (
  number: DanceNumber,
  typed: Text,
) {
  dance = remade(number, typed.first_chars(30))
  expect dance_in(code_of(dance)) == dance and dance.puzzle.par() == program.puzzle(number).par()
}

test "the longest code has 452 characters, and reads back" {
  twelfth = remade(12, "")
  var square = copy twelfth.square
  square.landmarks.extend([landmark_at(:well, 700, 700), landmark_at(:stall, -700, -700)])
  dance = Homemade.of("💃".repeat(30), square, twelfth.puzzle.start) else panic("it's valid")
  expect code_of(dance).size == 452 and dance_in(code_of(dance)) == dance
}

test "a code that's cut short anywhere, or runs on, holds no dance" {
  for code in [june, summer] {
    for size in 0..code.size { expect dance_in(code[..size]) is none }
    for extra in 1..=8 { expect dance_in(code + "A".repeat(extra)) is none }
  }
}

test "a title that's blank is My dance" {
  for blank in ["", "  ", "\u{3000}\t"] { expect six_for_june(title: blank).title == "My dance" }
  expect six_for_june(title: " a  b ").title == " a  b "
}

test "a well-formed code holds no dance if the workshop would refuse it" {
  start = six_for_june().puzzle.start
  var extra_dancer = copy start, moved_maypole = copy start, dragged = garland().rings()
  extra_dancer[5].dancers += 1
  moved_maypole[0].center.x += 1
  dragged[3].center.x -= 200
  for refused in [extra_dancer, moved_maypole, dragged, garland().rings()] {
    expect dance_in(write("", garland(), refused)) is none
  }

  var unlinked = garland(), crowded = garland(), untied = garland(), two = garland()
  unlinked.stations[4].ring.center = Point { x: -600, y: -600 }
  crowded.landmarks = [landmark_at(:tree, 600, 600), landmark_at(:well, 600, 650)]
  untied.stations[1].has_maypole = false
  for refused in [unlinked, crowded, untied] { expect dance_in(write("", refused, start)) is none }
  two.stations.truncate(2)
  expect dance_in(write("", two, [ring_at(346, 0, 4), ring_at(173, 300, 10)])) is none

  var loop_start = five_in_a_loop().rings()
  (loop_start[0].dancers, loop_start[2].dancers) = (8, 12)
  expect dance_in(write("", five_in_a_loop(), loop_start)) is none
  expect dance_in(write("", garland(), start)) == six_for_june(title: "My dance")
}

test "whatever a byte is changed to, a code holds no dance or just the one that it spells" {
  bytes = codec.from_base32_exact(summer, base32) else panic("it's base32")
  var dances = 0
  for at in 0..bytes.size {
    for byte in 0..256 {
      var changed = copy bytes
      changed[at] = u8(byte)
      code = codec.base32_with(changed, base32)
      dance = dance_in(code) else continue
      expect code_of(dance) == code
      dances += 1
    }
  }

  expect dances > bytes.size
}

test "a title of 31 characters is refused" {
  var bytes = codec.from_base32_exact(code_of(six_for_june(title: "a".repeat(30))), base32)
    else panic("it's base32")
  bytes[bytes.size - 31] = 31
  bytes.push('a')
  expect dance_in(codec.base32_with(bytes, base32)) is none
}
