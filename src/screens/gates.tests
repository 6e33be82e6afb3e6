// Working the gates with E and F, and the lines that tell of them.
import ../gate { GateState }
import ../helpers/screen { Screen }

// Cellar 7 after one step, which is in reach of its second gate.
fn Screen.by_a_gate() -> Screen {
  var screen = Screen.new(7)
  _ = screen.type_keys("\rd")
  screen
}

fn Screen.gate_states(self) -> List<GateState> { @app.game.gates.all.map(gate => gate.state) }

test "a deep cellar explains its gates before the first step, and names their keys" {
  number = each(6, 7, 8)
  text = Screen.new(number).type_keys("\r")
  for part in [
    "Cellar {number} of 8",
    "a gate :: cuts it, and keeps the pieces apart.",
    "The nearest within 7 spots is marked ◆◆. E drops it, and F slowly winds it up.",
    "The water starts to rise at your first step.",
    "E drop gate   F wind up",
  ] {
    expect text.contains(part)
  }
}

test "in play, the hint speaks of gates, and a line says what the marked one is doing" {
  var screen = Screen.by_a_gate()
  expect screen.type_keys("").contains("Herd the slime through a gate")
  expect screen.type_keys("").contains("The marked gate is open.")
  expect screen.type_keys("e").contains("The marked gate is down.")
  expect screen.type_keys("f").contains("The marked gate is being wound up: 1.9s")
  expect Screen.new(6).type_keys("\rd").contains("No gate is in reach.")
}

test "holding E drops the gate once, and holding F winds it up once" {
  var screen = Screen.by_a_gate()
  _ = screen.type_keys(each("", " "))
  (drop, wind) = each(("e", "f"), ("E", "F"))
  for _ in 0..2 { _ = screen.hold(drop) }
  expect screen.gate_states() == [:open, :dropped]
  for _ in 0..3 { _ = screen.hold(wind) }
  expect screen.gate_states() == [:open, :open]
}

test "winding takes two seconds of play, whatever is pressed meanwhile, and waits in a pause" {
  var screen = Screen.by_a_gate()
  _ = screen.type_keys("e")
  _ = screen.type_keys("f")
  _ = screen.wait(900ms)
  _ = screen.type_keys("efp")
  _ = screen.wait(5s)
  _ = screen.type_keys("p")
  expect screen.wait(800ms).contains("^^")
  expect not screen.wait(100ms).contains("^^") and screen.gate_states() == [:open, :open]
}

test "E does nothing before the first step, and neither E nor F does under a card" {
  var screen = Screen.new(7)
  waiting = screen.type_keys("e\r")
  _ = screen.type_keys("e")
  expect screen.wait(5s) == waiting and screen.gate_states() == [:open, :open]

  card = each("p", "q", "r")
  _ = screen.type_keys("d{card}e\r")
  expect screen.gate_states() == [:open, :open]
  _ = screen.type_keys("e{card}f\r")
  expect screen.gate_states() == [:open, :dropped]
}

test "a restart opens every gate" {
  var screen = Screen.by_a_gate()
  _ = screen.type_keys("e")
  _ = screen.type_keys("ry")
  expect screen.gate_states() == [:open, :open]
}

test "in a cellar without gates, E and F change nothing, and the screen doesn't name them" {
  var pressed = Screen.new(3), untouched = Screen.new(3)
  for keys in ["\r", "a", "", "a"] {
    text = pressed.type_keys("{keys}ef")
    expect text == untouched.type_keys(keys)
    expect not text.contains("gate") and not text.contains(" E ") and not text.contains(" F ")
  }
}
