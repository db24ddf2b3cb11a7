// The search for stars, with which a session begins.
import server/scenarios
import ../main { with_server }
import ../sky { Sky, clear_sky }
import ./calls {
  Transcript, evidence_of, focus_at, follow, held, install, log_in, obey, send, set_travel,
  shown_rate, start_session,
}

with scenarios

test "a filter that focuses too far away for stars to be found is searched for" {
  with_server(() => {
    north = install(log_in("vera"))
    session = focus_at(north, 10_800, 12.0, "Ha")
    expect session.positions()[..5] == [10_000, 10_000, 10_000, 9600, 10_400]
    expect session.pauses()[..5] == [0, 15, 30, 45, 60]

    shown = evidence_of(north, session.last())
    for i in 0..4 {
      expect shown.text_at("exposures.{i}.flaw") == "too_few_stars"
    }

    expect not shown.json_at("exposures.4").contains("flaw")
  })
}

test "after a bad prediction, stars are looked for at the trusted position" {
  with_server(() => {
    north = install(log_in("vera"))
    _ = focus_at(north, 10_000, 12.0)
    _ = focus_at(north, 10_500, 10.0)
    expect shown_rate(north) == ("-250.00", true)
    expect focus_at(north, 10_350, 7.0).positions()[..3] == [11_250, 11_250, 10_500]
  })
}

test "a search that finds no stars keeps within the travel, and then returns" {
  with_server(() => {
    vera = log_in("vera")
    north = install(vera)
    expect set_travel(vera, 20_000, trusted: 500).status() == 200
    var sky = Sky { focus: 500.0 }
    search = follow(north, start_session(north), edit sky, stars: 0)
    expect search.positions() == [500, 500, 500, 150, 900, 150, 1300, 500, 500]
    expect search.pauses() == [0, 15, 30, 45, 60, 75, 90, 105]
    expect [3, 5].all(i => search.replies[i].json_at("next.moves") == "[0,150]")

    ended = search.last()
    expect ended.text_at("session.reason") == "unusable_exposures"
    expect ended.json_at("next") == `{"action":"hold","position":500,"moves":[350,500]}`
    expect evidence_of(vera, ended).text_at("explanation").contains("a focus that's too far away")
  })
}

test "only too few stars move the search on, and only until an exposure is valid" {
  with_server(() => {
    north = install(log_in("vera"))
    var sky = clear_sky(10_800)
    var session = Transcript { replies: [start_session(north, filter: "Ha")] }
    for number in 1..=7 {
      var taken = obey(session.last(), edit sky, stars: if number == 7 { 0 } else { 9 })
      if number == 4 { taken.report.position += 1 }
      session.replies.push(send(north, taken))
    }

    expect session.positions() == [10_000, 10_000, 10_000, 9600, 9600, 10_400, 10_300, 10_300]
    expect evidence_of(north, session.last()).text_at("exposures.3.flaw") == "wrong_position"
  })
}

// README.md lists this among its limits.
test "hot pixels before any stars end the search, and the next session finds the focus" {
  with_server(() => {
    north = install(log_in("vera"))
    var sky = clear_sky(11_000)
    var hot_pixels = obey(start_session(north), edit sky)
    hot_pixels.report.star_sizes = List.filled(9, 1.0)
    rest = follow(north, send(north, hot_pixels), edit sky)
    expect rest.positions() == [9900, 9900, 9900, 10_100, 10_100, 10_100, 9900, 9900, 10_000]
    expect rest.last().text_at("session.reason") == "unusable_exposures" and held(north) == 10_000
    _ = focus_at(north, 11_000)
  })
}
