// Pausing and resuming, and what other keys do meanwhile.
import extra/tui { Key }
import ../app { Phase }
import ../helpers/screen { Screen, game_keys }

test "P pauses and resumes" {
  var screen = Screen.new()
  expect screen.type_keys("\rwp").contains("PAUSED")
  expect not screen.type_keys("p").contains("PAUSED")
}

test "Esc pauses, even if the next key comes with it" {
  var screen = Screen.new()
  _ = screen.type_keys("\rw")
  expect screen.type_keys("\x1bd").contains("PAUSED")
}

test "Esc pauses with any of the game's keys, resumes only alone, and never ends the game" {
  keys = game_keys() + [""]
  next_key = keys[each(0..keys.size)]
  var screen = Screen.new()
  _ = screen.type_keys("\rw")
  for phase in [Phase.paused, if next_key.is_empty() { :playing } else { :paused }] {
    _ = screen.type_keys("\x1b{next_key}")
    expect screen.app.phase == phase and not screen.session.has_quit()
  }
}

test "Alt-Tab leaves a paused game paused" {
  var screen = Screen.new()
  _ = screen.type_keys("\rwp")
  expect screen.type_keys("\x1b\t").contains("PAUSED")
}

test "no shortcut that's meant for another program changes a paused game, or answers a question" {
  keys = [Key.enter, :escape, :tab, :left, :function(4)][..]
    + "pqryndefg 1".char_list().map(letter => Key.char(letter))
  var screen = Screen.new()
  paused = screen.type_keys(each("\rwp", "\rwq", "\rwr"))
  for mods in tui.Mods.all.filter(mods => mods.has_alt or mods.has_ctrl or mods.has_super) {
    for key in keys {
      screen.session.send_event(:key(key, mods))
      _ = screen.frame()
      expect screen.app.phase == :paused and not screen.session.has_quit()
    }
  }

  expect screen.type_keys("") == paused
}

test "keys leave the screen of a paused game as it is, and aren't saved up" {
  var screen = Screen.new()
  paused = screen.type_keys("\rwp")
  paused_at = screen.app.game.player
  expect screen.type_keys(each("w", "aa", " ", "\x1b[B", "x")) == paused
  for keys in ["p", "", ""] { _ = screen.type_keys(keys) }
  expect screen.app.game.player == paused_at and not screen.app.game.is_hooded
}
