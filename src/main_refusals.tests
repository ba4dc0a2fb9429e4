// The plans that the command refuses, and what it says of each.
import server/scenarios { CommandResult, run_command }
import ./fixtures { pacific }
import ./main { every_option, pacific_with_margin, plan, with_tool }

// Expects the plan to be refused with this message, once `right` is replaced by `wrong`.
fn expect_refusal(right: Str, wrong: Str, message: Str) {
  for flags in ["", "--briefing"] {
    expect run_command(flags, input: plan.replace(right, wrong))
      == CommandResult { exit_code: 2, stderr: "diversion: {message}\n" }
  }
}

test "a file that can't be read is refused" with scenarios {
  with_tool(() => {
    expect run_command("x")
      == CommandResult { exit_code: 2, stderr: "diversion: \"x\": no such file or folder\n" }
  })
}

test "a missing or misspelled field is refused" with scenarios {
  with_tool(() => {
    expect_refusal(`, "max_minutes": 300`, "", `"limits.max_minutes": is needed`)
    expect_refusal(`"name": "Base",`, "", `"airports[0].name": is needed`)
    expect_refusal(
      ",\n  \"airports\"{plan.cut_text(`"airports"`).1 else ""}",
      "}",
      `"airports": is needed`,
    )
    expect_refusal(
      "closures",
      "closure",
      `"airports[0]": line 10: closure isn't allowed here. Did you mean closures?`,
    )
  })
}

test "closures can't be lost to a repeated field or a null" with scenarios {
  with_tool(() => {
    expect_refusal(
      `+01:00"}]`,
      `+01:00"}], "closures": []`,
      `"airports[0].closures": appears twice`,
    )
    expect_refusal(
      `[{"from": "2027-01-06T11:30:00Z", "until": "2027-01-06T13:30:00+01:00"}]`,
      "null",
      `"airports[0].closures": is null`,
    )
  })
}

test "a number that's out of range is refused" with scenarios {
  with_tool(() => {
    expect_refusal(`"lat": 0`, `"lat": 91`, `"waypoints[0].position.lat": must be from -90 to 90`)
    expect_refusal("-166", "194", `"waypoints[1].position.lon": must be from -180 to 180`)
    expect_refusal("-166", `"NaN"`, `"waypoints[1].position.lon": must be from -180 to 180`)
    expect_refusal("300.2", "-300.2", `"limits.speed_knots": must be a finite number above 0`)
    expect_refusal("2000", "0", `"limits.max_distance_nm": must be a finite number above 0`)
  })
}

test "a coordinate that's barely out of range is refused, at either end" with scenarios {
  sign = each("", "-")
  with_tool(() => {
    expect_refusal(
      `"lat": 0`,
      "\"lat\": {sign}90.000001",
      `"waypoints[0].position.lat": must be from -90 to 90`,
    )
    expect_refusal(
      "-166",
      "{sign}180.000001",
      `"waypoints[1].position.lon": must be from -180 to 180`,
    )
  })
}

test "no limit may be zero, negative, infinite or not a number" with scenarios {
  (field, value) =
    each(("speed_knots", "300.20270041450567"), ("max_distance_nm", "2000"), ("max_minutes", "300"))
  with_tool(() => {
    for wrong in ["0", "-1", `"Infinity"`, `"NaN"`] {
      expect_refusal(
        "\"{field}\": {value}",
        "\"{field}\": {wrong}",
        "\"limits.{field}\": must be a finite number above 0",
      )
    }
  })
}

test "a margin that isn't a whole number from 0 to 1440 is refused" with scenarios {
  (wrong, why) = each(
    ("-1", "must be a whole number from 0 to 1440"),
    ("1441", "must be a whole number from 0 to 1440"),
    ("7.5", "must be a whole number"),
    ("30.0", "must be a whole number, without a point"),
    ("3e1", "can't have an exponent"),
    (`"30"`, "must be a whole number"),
    ("null", "is null"),
  )
  with_tool(() => {
    for flags in every_option {
      expect run_command(flags, input: pacific_with_margin(wrong))
        == CommandResult { exit_code: 2, stderr: "diversion: \"limits.margin_minutes\": {why}\n" }
    }
  })
}

test "a time with no zone, or out of order, is refused" with scenarios {
  with_tool(() => {
    expect_refusal(
      "10:00:00Z",
      "10:00:00",
      `"waypoints[0].time": must be a date and time, such as 2026-01-02T03:04:05Z`,
    )
    expect_refusal("12:00:00Z", "10:00:00Z", "waypoints[1] isn't later than the waypoint before it")
    expect_refusal(
      "13:30",
      "12:30",
      `"airports[0].closures[0]": a closure has to end after it begins`,
    )
  })
}

test "a date that doesn't exist is refused, and so is a plan that's given twice" with scenarios {
  (input, message) = each(
    (
      pacific.replace("01-06T16:40", "02-30T16:40"),
      `"waypoints[2].time": must be a date and time, such as 2026-01-02T03:04:05Z`,
    ),
    (pacific + pacific, "must be JSON, but has a syntax error at line 19, column 1"),
  )
  with_tool(() => {
    expect run_command("", input: input)
      == CommandResult { exit_code: 2, stderr: "diversion: {message}\n" }
  })
}

test "a leg to the opposite side of the Earth is refused" with scenarios {
  message = "waypoints[1] is on the opposite side of the Earth from the waypoint before it, "
    + "so no one path is the shortest: add a waypoint between them"
  with_tool(() => expect_refusal("-166", "-6", message))
}

test "a leg that's too fast to judge is refused" with scenarios {
  message = "waypoints[1] is too soon after the waypoint before it: "
    + "the leg would be flown at over 10,000 km a second"
  with_tool(() => expect_refusal("12:00:00Z", "10:00:00.001Z", message))
}
