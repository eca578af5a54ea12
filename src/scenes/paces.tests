// Which branches count as busy, by the dates of the machine's time zone.
import sim
import tasks
import time
import zone { LocalTime, Zone }
import server/scenarios { read_file_bytes, run_command, write_file }
import ../main { in_utc, wait_until, with_site }
import ./printed { activity_rows, verdict_on }

test "a row that holds only an import counts for less than a busy one" with scenarios {
  sim.set_max_delay(0ms)  // The import fills the last eight days to the hour.
  with_site(() => {
    for n in 0..200 { write_file("site/idle{n}/file", "") }
    write_file("site/wiki/a", "")
    wait_until(in_utc("2027-04-12T00:00"))
    for hour in 0..672 {
      write_file("site/news/{hour}", "")
      if hour % 24 == 0 { write_file("site/wiki/{hour}", "") }
      for n in 0..200 {
        if hour == 480 + n * 192 / 200 { write_file("site/idle{n}/file", "imported") }
      }

      if hour < 671 { _ = tasks.sleep(1h) }
    }

    output = run_command("site --limit 2 --reserve 0 --scan-load 0.001").stdout
    expect activity_rows(output) == ["0.3, occasional, .", "24, busy, news", "1, busy, wiki"]
  })
}

test "a branch that changed on nine dates isn't busy at midday" with scenarios {
  with_site(() => {
    for hour in 0..21 * 24 {
      now = in_utc("2027-04-13T09:30") + hour * 1h
      wait_until(now)
      is_work = time.date(now).day is 14 | 16 | 21 | 23 and hour % 24 < 8
      is_import = in_utc("2027-04-27T09:30") <= now <= in_utc("2027-05-01T16:30")
      if is_work or is_import { write_file("site/archive/{hour}", "") }
      if hour % 24 == 0 { write_file("site/news/{hour}", "") }
    }

    for clock in ["12:30", "20:30"] {
      wait_until(in_utc("2027-05-04T{clock}"))
      output = run_command("site --limit 1 --reserve 0").stdout
      expect verdict_on("archive", output) == "rescan every 1 min, occasional"
      expect verdict_on("news", output) == "watch, busy"
    }
  })
}

// A time zone, which may have summer time from the last Sunday of April to that of May.
data Place { minutes_east: MinutesEast, has_summer_time: Bool }

type MinutesEast = Int where -12 * 60 <= it <= 14 * 60
type MinuteOfDay = Int where 0 <= it < 24 * 60

fn Place.setting(self) -> Text {
  minutes = @minutes_east.abs()
  offset = "{if @minutes_east > 0 { "-" } else { "" }}{minutes / 60}:{(minutes % 60).zero_pad(2)}"
  "STD{offset}{if @has_summer_time { "SUM,M4.5.0,M5.5.0/3" } else { "" }}"
}

// When the place's clocks show this minute, on the date that's this many days after 1 April.
fn Place.moment(self, day: Int, minute: MinuteOfDay) -> Moment {
  midnight = Zone.new_utc().to_local(in_utc("2027-04-01T00:00"))
  clock: LocalTime = midnight.plus(day * 24h + minute * 1m) else panic("it's in 2027")
  match (zone.parse_posix(@setting()) else panic("it's a zone")).to_moment(clock) {
    :unique(moment) | :ambiguous(moment, _) | :skipped(_, moment) => moment
  }
}

test "a pace counts the last 28 dates, wherever and whenever the surveys run" (
  place: Place,
  elsewhere: Place,
  first_day: u8,
  work_minute: MinuteOfDay,
  survey_minute: MinuteOfDay,
) with scenarios {
  sim.set_max_delay(0ms)
  has_history = each(false, true)
  today = 28 + Int(first_day) % 60
  paces: List<(Int, Str)> = [(4, "quiet"), (5, "occasional"), (13, "occasional"), (14, "busy")]
  rules = paces.map(((dates, _)) => "auto {dates}").join("\n")
  with_site([], rules, () => {
    for (dates, _) in paces { write_file("site/{dates}/file", "") }

    // Each branch works on a date that's just too old, and then on every other one.
    for age in reverse 0..=28 {
      worked = paces.filter(((dates, _)) => age == 28 or (age % 2 == 1 and 27 - age < 2 * dates))
      if worked.is_empty() { continue }

      for minute in [0, work_minute, 24 * 60 - 1] {
        wait_until(place.moment(today - age, minute))
        name = if has_history { "{minute}" } else { "{age}-{minute}" }
        for (dates, _) in worked { write_file("site/{dates}/{name}", "{age}") }
      }

      if has_history {
        expect run_command("TZ={elsewhere.setting()} site --limit 9 --history seen").exit_code == 0
      }
    }

    wait_until(place.moment(today, survey_minute))
    output = run_command("TZ={place.setting()} site --limit 9 --rules rules --history seen").stdout
    for (dates, pace) in paces { expect verdict_on("{dates}", output) == "watch, {pace}" }
  })
}

test "an unknown zone is refused, and no history is written" with scenarios {
  with_site(() => {
    result = run_command("TZ={each("Mars/Olympus", "Nowhere", "+5")} site --history seen")
    expect result.exit_code == 2 and result.stdout == "" and result.stderr.contains("time zone")
    expect read_file_bytes("seen") is none
  })
}
