// The commands themselves, on a simulated machine. Each rule's tests are beside its own module, and
// those that run the whole command use `in_office` too.
import server/scenarios { read_file, remove_file, run_command, write_file }
import ./commands { change, contents, output_of, refused }
import ./samples { day }

// The example is in the folder `shul`, and it's noon on Friday, January 8, 2027.
pub fn in_office(scene: fn()) {
  scenarios.run(main, autostart: false, settings: ["TZ=UTC"], () => {
    for (name, text) in samples.example_files { write_file("shul/{name}", text) }
    scenarios.move_clock(day("2027-01-08").date().start_of_day() + 12h - Clock.now())
    scene()
  })
}

test "a run fills the outbox, and a second one sends nothing" with scenarios {
  in_office(() => {
    expect output_of("run shul") == """
      2027-01-08: 2 new letters, 0 with a correction
      outbox/letters-0001.txt: print and mail
      outbox/sabbath-2027-01-09.txt: 2 yahrzeits
      outbox/rabbi.txt: 1 question

      """
    pages = contents("outbox/letters-0001.txt").split('\u{c}').map(page => Text(page))
    expect pages.size == 2
      and pages.all(page => page.contains("evening of Monday, January 11, 2027"))
    expect contents("outbox/sabbath-2027-01-09.txt").contains("Golda Weiss")
    expect contents("outbox/rabbi.txt").contains("Samuel Levy")

    remove_file("shul/outbox/letters-0001.txt")
    expect output_of("run shul").starts_with("2027-01-08: 0 new letters")
    expect read_file("shul/outbox/letters-0001.txt") is none
  })
}

test "today is the office's own date" with scenarios {
  in_office(() => {
    expect output_of("TZ=NZDT-13 run shul").starts_with("2027-01-09")
  })
}

test "a preview shows the letters and uses none of them up" with scenarios {
  in_office(() => {
    shown = output_of("preview shul")
    expect output_of("preview shul --today 2028-01-08").contains("Saturday, January 15, 2028")
    expect output_of("run shul").contains("2 new letters")
    for name in ["letters-0001.txt", "sabbath-2027-01-09.txt", "rabbi.txt"] {
      expect contents("outbox/{name}").split('\u{c}').all(page => shown.contains(page))
    }

    expect not output_of("preview shul").contains("Dear")
  })
}

test "what was sent can be looked up, whatever has changed since" with scenarios {
  in_office(() => {
    expect run_command("history shul") == refused("no run is on record in that folder")
    _ = output_of("run shul")
    change("deceased.csv", "4 Shevat", "5 Shevat")
    _ = output_of("run shul")
    expect output_of("history shul --household levy") == """
      Mailing  Sent        Household  Kind        In memory of   Evening     Hebrew date
      1        2027-01-08  levy       notice      Abraham Cohen  2027-01-11  4 Shevat 5787
      2        2027-01-08  levy       withdrawal  Abraham Cohen  2027-01-11  4 Shevat 5787
      2        2027-01-08  levy       correction  Abraham Cohen  2027-01-12  5 Shevat 5787

      """
    expect output_of("reprint shul 1") == contents("outbox/letters-0001.txt")
    expect run_command("reprint shul 3") == refused("there's no mailing 3")
  })
}
