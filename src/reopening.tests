// These tests stop the real program, by a quit, a kill or a power cut, and see what the next run
// finds.
import server/scenarios { main_host }
import ./helpers/machine { press, quit, saved_game, screen, start_window }
import ./helpers/mountain_14 { first_trip }
import ./main

with scenarios

test "whatever was on the screen outlasts a power cut" {
  scenarios.run(main.main, autostart: false, () => {
    first = start_window(1)
    press(first, "\rs", "Pick 18")
    press(first, "gy", "for trip 2")
    press(first, "\r", "Pick 19")
    main_host().power_loss()
    main_host().start()

    second = start_window(1)
    press(second, "", "Pick 19")
    expect screen(second) == screen(first)
  })
}

test "a purchase outlasts a kill with the store still open" {
  scenarios.run(main.main, autostart: false, () => {
    first = start_window(14)
    press(first, first_trip, "Purse 15")
    press(first, "b122234", "You buy 1 iron clamp")
    first.signal(:kill)
    _ = first.wait_for_exit(5s)

    second = start_window(14)
    press(second, "", "Pack: 5 swings, 3 props, 1 clamp, 1 iron clamp")
    expect screen(second).contains("Purse 1   Haul 15")
  })
}

test "an iron clamp has just its one night, with a new run before and after it" {
  scenarios.run(main.main, autostart: false, () => {
    first = start_window(14)
    press(first, first_trip + "b122234", "You buy 1 iron clamp")
    press(first, "\x1b", "At camp")
    expect quit(first) == 0

    second = start_window(14)
    press(second, "d\rsasaasi", "Iron 0")
    expect quit(second) == 0

    third = start_window(14)
    press(third, "wddwdww", "for trip 3")
    scenarios.wait(10s)  // The night is played out on the screen.
    shown = screen(third)
    morning = shown.lines()[..22].join("\n")
    expect morning.contains("╳Ø╳") and morning.contains("Ways in 8") and quit(third) == 0

    fourth = start_window(14)
    press(fourth, "", "Pack: 5 swings, 3 props, 1 clamp")
    expect screen(fourth).starts_with(morning)
    press(fourth, "d\r", "Way out: no hurry")
    press(fourth, "ppppw", "Ways in 7")
    expect not screen(fourth).contains("Ø")
  })
}

// On mountain 14, the last of these keys cuts off the way out.
const slip = "\rsapassssssaa"

test "taking back a turn outlasts a kill" {
  scenarios.run(main.main, autostart: false, () => {
    first = start_window(14)
    press(first, slip, "Pick 8")
    press(first, "u", "taken back")
    first.signal(:kill)
    _ = first.wait_for_exit(5s)

    second = start_window(14)
    press(second, "", "Pick 9")
    expect screen(second).contains("Sack 12") and screen(second).contains("1 turn to spare")
    expect screen(second).lines()[..22] == screen(first).lines()[..22]
  })
}

test "a turn from an earlier run can't be taken back" {
  scenarios.run(main.main, autostart: false, () => {
    first = start_window(14)
    press(first, slip, "Pick 8")
    expect quit(first) == 0
    before = saved_game()

    second = start_window(14)
    press(second, "u", "nothing to take back")
    expect screen(second).contains("Pick 8") and saved_game() == before
  })
}

test "a second copy can't play the same mountain until the first has gone" {
  scenarios.run(main.main, autostart: false, () => {
    first = start_window(1)
    press(first, "\r", "Pick 19")
    second = start_window(1)
    expect second.wait_for_exit(5s) == 1 and screen(second).contains("open in another window")

    press(first, "p", "Props 2")
    first.signal(:kill)
    _ = first.wait_for_exit(5s)
    press(start_window(1), "", "Props 2")
  })
}

test "a kill, a power cut or a failing disk during a save leaves a whole game" {
  scenarios.run(main.main, autostart: false, () => {
    first = start_window(1)
    press(first, "\r", "Pick 19")
    first.type_text("q")
    expect first.wait_for_exit(5s) == 0
    before = saved_game()
    var after = copy before
    _ = after.act(:give_up)

    simulate(() => {
      second = start_window(1)
      second.type_text("gyq")
      if second.wait_for_exit(1m) is none { second.signal(:kill) }
    })

    expect saved_game() == before or saved_game() == after
  })
}
