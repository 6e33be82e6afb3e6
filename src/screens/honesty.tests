// The slime and the key that are drawn agree with the numbers beside them, and with the spec.
import extra/tui { Frame }
import ../helpers/bot { Chaser, Fidget, Gatekeeper }
import ../helpers/onlooker
import ../helpers/screen { Screen, hook_hint }

// Reads the numbers from "Key's blob ██│█░░░ 21  drops below 9".
fn shown_sizes(text: Str) -> (Int, Int)? {
  (before, after) = text.cut_text("  drops below ")
  blob_size = try (try before.words().last()).to_int()
  (blob_size, try (try (try after).words().first()).to_int())
}

// Holds what's drawn against the numbers beside it, and against the spec. Returns what it saw.
fn expect_honest(frame: Frame, total: Int, limit: Int) -> onlooker.Sighting {
  text = frame.text()
  seen = onlooker.look_at(frame)

  // If one cell is missing, it has to be under the key, and the key's size has to bear that out.
  var cells = copy seen.slime
  if cells.size < total and seen.key is some(at) { cells.add(at) }
  expect cells.size == total
  blobs = onlooker.blobs_of(cells)
  expect text.contains(" {total} cells in {blobs.size} blob")

  expect text.contains("You have the key") == (seen.key is none)
  var carrier = Set<onlooker.Place>()
  if seen.key is some(at) {
    own = blobs.first_where(blob => blob.has(at)) else Set()
    expect shown_sizes(text) == (own.size, limit)
    share = (32 * own.size + total) / (2 * total)  // Its share of 16, to the nearest.
    mark = (32 * (limit - 1) + total) / (2 * total)
    filled = if own.size >= limit { max(share, mark + 1) } else { share }
    bar = List.filled_by(
      16,
      i => "{if i == mark { "│" } else { "" }}{if i < filled { "█" } else { "░" }}",
    )
    expect text.contains("Key's blob {bar.join("")} ")
    expect seen.is_key_swallowed == (own.size >= limit)
    if own.size >= limit { carrier = own.filter(place => place != at) }
  }

  expect seen.bright == carrier
  seen
}

test "the key is loose exactly when the size on the screen is below the limit on the screen" {
  var screen = Screen.new(each(1, 2, 3, 4, 5)), text = screen.type_keys("\r"), has_dropped = false
  var chaser = Chaser {}
  while screen.app.game.key is not :held and screen.app.phase is not :over {
    (size, limit) = shown_sizes(text) else panic("no sizes in {text}")
    expect (screen.app.game.key is :dropped(_)) == (size < limit)
    expect text.contains("Snatch it!") == (size < limit and not screen.app.game.can_hook())
    expect text.contains(hook_hint) == (size < limit and screen.app.game.can_hook())
    expect text.contains("o╖")
    if size < limit { has_dropped = true }
    text = screen.take_turn(edit chaser)
  }

  expect has_dropped and text.contains("You have the key") and text.contains("Run to the door!")
}

test "the slime that's drawn never gains or loses a cell, and the key drops by its drawn blob" {
  set_time_limit(120s)
  (number, total, limit) = each((1, 21, 9), (2, 28, 7), (3, 36, 6), (4, 43, 4), (5, 56, 3))
  seed = each(2..5)
  var screen = Screen.new(number, seed), fidget = Fidget.new(seed), chaser = Chaser {}, ticks = 0
  var has_dropped = false, has_split = false
  _ = screen.type_keys("\r")
  while screen.app.phase is not :over {
    seen = expect_honest(screen.frame(), total, limit)
    if seen.key is not none and not seen.is_key_swallowed { has_dropped = true }
    if seen.is_key_swallowed and seen.bright != seen.slime { has_split = true }
    if ticks < 150 {
      _ = screen.take_turn(edit fidget)
    } else if screen.app.game.is_hooded {
      _ = screen.type_keys(" ")  // The chaser never touches the hood.
    } else {
      _ = screen.take_turn(edit chaser)
    }

    ticks += 1
  }

  expect has_dropped and has_split
}

test "in the deep cellars, what's drawn agrees with the numbers while gates cut the slime" {
  set_time_limit(120s)
  (number, total, limit) = each((6, 31, 10), (7, 38, 8), (8, 48, 7))
  var screen = Screen.new(number, each(2..4)), player = Gatekeeper.new(), has_dropped = false
  _ = screen.type_keys("\r")
  while screen.app.phase is not :over {
    seen = expect_honest(screen.frame(), total, limit)
    if seen.key is not none and not seen.is_key_swallowed { has_dropped = true }
    _ = screen.take_turn(edit player)
  }

  expect has_dropped
}
