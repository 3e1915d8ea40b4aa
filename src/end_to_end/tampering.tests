// Something else changes the save file while a game is running.
import io
import sim
import server/scenarios {
  HostProcess, becomes_true, main_host, read_file_bytes, remove_file, set_disk_fault, write_file,
}
import /src/main { contents_of, playing, with_tool, without_diagrams }

// Expects the game to stop because its file was changed, and to leave `contents` there.
fn expect_stop(game: HostProcess, contents: List<u8>?, time_limit: Duration = 5s) {
  expect game.wait_for_exit(time_limit) == 1
  expect game.stderr() == "folds: \"game.sav\": something else has changed it\n"
  expect read_file_bytes("game.sav") == contents
}

// A save with a win on easy 1.
fn other_save() -> List<u8> {
  _ = without_diagrams("-s other.sav -b 1", "2g\n12y\n24b\n")
  contents_of("other.sav")
}

// How another program fills game.sav: in place, or with another file that takes its name.
type Way = cp | mv

fn put(way: Way, contents: [u8]) {
  match way {
    :cp => write_file("game.sav", contents)
    :mv => {
      write_file("x", contents)
      main_host().run_function(() => io.rename("x", "game.sav", durable: false))
    }
  }
}

// What something else may leave in game.sav, and whether the game should then carry on.
table Tampering | is_harmless: Bool {
  same_save     | true
  no_file       | true
  empty         | true
  first_byte    | true
  all_but_last  | true
  other_save    | false
  other_cut     | false
  earlier_save  | false
  one_bit_off   | false
  one_byte_more | false
  not_a_save    | false
}

// Does that to the game's own save in game.sav, given an earlier save of that game and another's.
fn Tampering.apply(self, way: Way, earlier: [u8], other: [u8]) {
  own = contents_of("game.sav")
  last = own.size - 1
  match self {
    :same_save => put(way, own)
    :no_file => remove_file("game.sav")
    :empty => put(way, [])
    :first_byte => put(way, own[..1])
    :all_but_last => put(way, own[..last])
    :other_save => put(way, other)
    :other_cut => put(way, other[..own.size / 2])
    :earlier_save => put(way, earlier)
    :one_bit_off => put(way, own[..last] + [own[last] ^ 1])
    :one_byte_more => put(way, concat([own, "\n"]))
    :not_a_save => put(way, "glue\n")
  }
}

// What the player types after the tampering. If the game carries on, it prints `last_words` last,
// and a resumed game's greeting and record have `resumed` in them.
table Ending | input: Str         | last_words: Str     | resumed: Str {
  swap       | "21y\n"            | "Swaps: 2. Par: 3." | "Swaps: 2. Par: 3.\neasy 1: skipped"
  win        | "21y\n22p\nquit\n" | "Goodbye."          | "easy 1: skipped\neasy 2: 3 swaps"
  skip       | "skip\n"           | "Swaps: 0. Par: 3." | "easy 1: skipped\neasy 2: skipped"
  quit       | "quit\n"           | "Goodbye."          | "Swaps: 1. Par: 3.\neasy 1: skipped"
  nothing    | ""                 | "Swaps: 1. Par: 3." | "Swaps: 1. Par: 3.\neasy 1: skipped"
}

test "at a change and on leaving, what the file holds decides, however it got there"
    with scenarios {
  set_time_limit(120s)
  with_tool(() => {
    // This wins easy 10, skips easy 1 and is then on easy 2.
    _ = without_diagrams("-s game.sav -b 10", "14b\n29g\n2p\nnew 1\nskip\n")
    (earlier, other) = (contents_of("game.sav"), other_save())

    // After one swap there, the game has either written its last save, or only read it.
    (first_sitting, second_sitting) = each(("", "19y\n"), ("19y\n", ""))
    _ = without_diagrams("-s game.sav", first_sitting)
    game = playing("-s game.sav", second_sitting, "Swaps: 1.")
    seen = game.stdout()

    (tampering, ending) = (each(Tampering.all), each(Ending.all))
    tampering.apply(each(Way.all), earlier, other)
    tampered = read_file_bytes("game.sav")
    game.type_text(ending.input)
    if ending == :nothing or tampering.is_harmless { game.close_input() }
    if tampering.is_harmless {
      expect game.wait_for_exit(5s) == 0 and game.stdout().ends_with("{ending.last_words}\n")
      resumed = without_diagrams("-s game.sav", "record\n")
      expect resumed.contains(ending.resumed) and resumed.contains("easy 10: 3 swaps")
    } else {
      expect_stop(game, tampered)
      expect game.stdout() == seen
    }
  })
}

test "a save that's moved into place while a slow disk syncs stops the game, and stays"
    with scenarios {
  with_tool(() => {
    other = other_save()
    game = playing("-s game.sav -b 1", "", "Swaps: 0.")
    seen = game.stdout()
    can_trade_names = each(true, false)
    main_host().edit_disk(disk => { disk.supports_swaps = can_trade_names })
    set_disk_fault(:slow(2s))
    game.type_text("2g\n")
    scenarios.wait(200ms)
    put(:mv, other)
    expect_stop(game, other, time_limit: 20s)
    expect game.stdout() == seen
  })
}

// The simulated machine starts with a folder called data.
fn file_names() -> List<Text> {
  main_host().run_function(() => io.list_names(".")).filter(name => name != "data")
}

const operation_limit = 50  // more file operations than one save makes

// Makes a swap, and has `tamper` run just before one of that save's file operations, each in turn.
// Then it quits. Returns none once there are no more operations.
fn tampered_during_save(tamper: concurrent fn()) -> HostProcess? {
  game = playing("-s game.sav -b 1", "", "Swaps: 0.")
  if each(false, true) { remove_file("game.sav") }
  operation = each(1..=operation_limit)
  (_, tampered) = sim.pause_at_file_operation(
    operation,
    1m,
    () => {
      game.type_text("2g\n")
      expect becomes_true(5s, () => game.stdout().contains("Swaps: 1.") or game.exit_code() == 1)
    },
    _ => tamper(),
  )

  if tampered is none { return none }
  expect operation < operation_limit
  if game.exit_code() is none { game.type_text("quit\n") }
  game
}

test "another save is never overwritten, at whatever point of a save it arrives" with scenarios {
  set_time_limit(120s)
  with_tool(() => {
    (way, other) = (each(Way.all), other_save())
    game = tampered_during_save(() => put(way, other)) else return
    expect_stop(game, other)
    expect file_names() == ["game.sav", "other.sav"]
  })
}

type Mishap = removed | emptied | cut | copied

test "the game carries on, at whatever point of a save its file is copied, cut or removed"
    with scenarios {
  set_time_limit(120s)
  with_tool(() => {
    (way, mishap) = (each(Way.all), each(Mishap.all))
    game = tampered_during_save(() => {
      own = read_file_bytes("game.sav") else []
      match mishap {
        :removed => remove_file("game.sav")
        :emptied => put(way, [])
        :cut => put(way, own.first_items(50))
        :copied => put(way, own)
      }
    }) else return

    expect game.wait_for_exit(5s) == 0 and game.stderr() == ""
    expect without_diagrams("-s game.sav").ends_with("Ball 1, easy. Swaps: 1. Par: 3.")
    expect file_names() == ["game.sav"]
  })
}
