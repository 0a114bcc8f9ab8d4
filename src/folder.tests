// A crash, or two runs at once, neither loses a letter nor makes a second one.
import server/scenarios {
  check_all_or_nothing, check_concurrent, read_file, remove_file, run_command, start_command,
  write_file,
}
import ./commands { change, contents, output_of, refused }
import ./main { in_office }

test "a record that's outdated, damaged or lost stops the run" with scenarios {
  in_office(() => {
    _ = output_of("run shul")
    backup = contents("record.json")
    _ = output_of("run shul --today 2027-02-01 --allow-future")
    write_file("shul/record.json", backup)
    expect run_command("run shul")
      == refused("record.json: it's older than outbox/letters-0002.txt. Restore the latest copy")
    write_file("shul/record.json", backup[..100])
    expect run_command("run shul").stderr.contains("record.json: it's damaged")
    write_file("shul/record.json", backup)
    change("record.json", `"reading_backlog":{"since":"2027`, `"reading_backlog":{"since":"2028`)
    expect run_command("run shul") == refused(
      `record.json: it's damaged (breaks a rule on "backlog" and "reading_backlog"). Restore the latest copy`
    )
    remove_file("shul/record.json")
    expect run_command("run shul").stderr.contains("record.json: it's missing")
  })
}

test "two runs at once act as one after the other" with scenarios {
  in_office(() => check_concurrent("run shul", "run shul"))
}

// Two runs for one day write the same files, and so would agree even if they didn't take turns.
test "two runs at once, for different days, act as one after the other" with scenarios {
  in_office(() => check_concurrent("run shul --today 2026-12-22", "run shul"))
}

test "a command that only reads isn't confused by a run beside it" with scenarios {
  in_office(() => check_concurrent(each("preview shul", "history shul"), "run shul"))
}

test "a run that's killed, or loses power, is finished by the next" with scenarios {
  in_office(() => {
    _ = output_of("run shul --today 2026-12-22")
    check_all_or_nothing("run shul", reads: ["history shul"])
  })
}

test "whatever stops the first run, its letters reach the outbox once" with scenarios {
  in_office(() => {
    simulate(() => { _ = run_command("run shul --today 2027-01-07") })
    _ = output_of("run shul")
    expect contents("outbox/letters-0001.txt").count("The yahrzeit of") == 3
    expect read_file("shul/outbox/letters-0002.txt") is none
  })
}

test "whatever stops a run, the office is told to mail its letters, and warned of a repeat"
    with scenarios {
  in_office(() => {
    var first = ""
    simulate(() => { first = run_command("run shul").stdout })

    // The office may have found the letters, mailed them and cleared them away.
    could_be_mailed = read_file("shul/outbox/letters-0001.txt") is not none
    if could_be_mailed and each(true, false) { remove_file("shul/outbox/letters-0001.txt") }

    second = output_of("run shul")
    expect (first + second).contains("letters-0001.txt")
    if could_be_mailed and second.contains("letters-0001.txt") {
      expect second.contains("unless you already have")
    }
  })
}

test "letters whose summary was lost are named again, with a warning" with scenarios {
  in_office(() => {
    unheard = start_command("run shul", has_piped_output: true)
    unheard.close_output()
    expect unheard.wait_for_exit(10s) == 1
    expect output_of("run shul") == """
      2027-01-08: 0 new letters, 0 with a correction
      outbox/letters-0001.txt: from a run that didn't finish. Print and mail, unless you already have
      outbox/sabbath-2027-01-09.txt: 2 yahrzeits
      outbox/rabbi.txt: 1 question

      """
    expect not output_of("run shul").contains("letters-0001.txt")
  })
}

test "whatever stops a run, the names for its Sabbath reach a list" with scenarios {
  in_office(() => {
    _ = output_of("run shul --today 2027-01-01")
    simulate(() => { _ = run_command("run shul") })
    _ = output_of("run shul --today 2027-01-11 --allow-future")
    lists = (read_file("shul/outbox/sabbath-2027-01-09.txt") else "")
      + contents("outbox/sabbath-2027-01-16.txt")
    expect lists.contains("Abraham Cohen") and lists.contains("Golda Weiss")
  })
}
