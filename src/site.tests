import server/scenarios { CommandResult, run_command, write_file }
import ./scenario/harness { without_patrol }

with scenarios

const good_site = """
  \{
    "cells": \{"ridge": "high", "creek": "low"},
    "cameras": \{
      "north": \{"url": "http://north.example", "views": [
        \{"preset": 1, "cells": ["ridge"]}, \{"preset": 2, "cells": ["ridge", "creek"]}
      ]},
      "south": \{"url": "http://south.example", "views": [\{"preset": 7, "cells": ["creek"]}]}
    },
    "tuning": \{"settle_seconds": 1.5, "revisit_seconds": \{"extreme": 30}}
  }
  """

fn check(text: Str) -> CommandResult {
  write_file("site.json", text)
  run_command("check site.json")
}

test "a good site is summed up" {
  without_patrol(() => {
    expect check(good_site) == CommandResult { stdout: "cameras: 2, views: 3, cells: 2\n" }
  })
}

test "a mistake in the site is named" {
  (right, wrong, message) = each(
    (`["creek"]`, `["crek"]`, "camera south covers an unknown cell, crek"),
    (`["creek"]`, `[]`, "camera south has no cells at preset 7"),
    (`{"preset": 7, "cells": ["creek"]}`, "", "camera south has no views"),
    (`"preset": 2`, `"preset": 1`, "camera north lists preset 1 twice"),
    ("http://south", "ftp://south", "camera south needs an http or https URL"),
    ("south.example", "NORTH.example:80/", "camera south has the same URL as another camera"),
    (`"south":`, `"north":`, ":8: a value appears twice"),
    (`"south":`, `"so\nuth":`, "must be printable text"),
    (`"high"`, `"severe"`, ":2: a value must be low, moderate, high, very_high or extreme"),
    ("1.5", "0", "must be at least 1 second"),
    ("30", "121", "can't grow as the danger rises"),
    ("settle_seconds", "setle_seconds", "setle_seconds"),
  )
  without_patrol(() => {
    result = check(good_site.replace(right, wrong))
    expect result.exit_code == 2 and result.stderr.contains(message)
  })
}

fn check_tuning(tuning: Str) -> CommandResult {
  check("""
    \{
      "cells": \{"ridge": "extreme", "creek": "low"},
      "cameras": \{"north": \{"url": "http://127.0.0.1:8700/north", "views": [
        \{"preset": 1, "cells": ["ridge"]}, \{"preset": 2, "cells": ["creek"]}
      ]}},
      "tuning": \{{tuning}}
    }
    """)
}

test "min_brightness is a whole number from 0 to 100" {
  without_patrol(() => {
    for tuning in [`"min_brightness": 0`, `"min_brightness": 100, "min_clarity": 40`] {
      expect check_tuning(tuning) == CommandResult { stdout: "cameras: 1, views: 2, cells: 2\n" }
    }

    for value in ["101", "12.5", "-1", "null", `"15"`] {
      result = check_tuning("\"min_brightness\": {value}")
      expect result.exit_code == 2 and result.stdout == ""
      expect result.stderr.contains("min_brightness")
    }
  })
}

test "keep_megabytes is a whole number from 1 to 10,000,000" {
  without_patrol(() => {
    for value in ["1", "10000000"] {
      expect check_tuning("\"keep_megabytes\": {value}")
        == CommandResult { stdout: "cameras: 1, views: 2, cells: 2\n" }
    }

    for value in ["0", "10000001", "1.5", "-1", "null", `"15"`] {
      result = check_tuning("\"keep_megabytes\": {value}")
      expect result.exit_code == 2 and result.stdout == ""
      expect result.stderr.contains("keep_megabytes")
    }
  })
}

expect Tuning {}.keep_megabytes == 1000

fn check_urls(north: Str, south: Str) -> CommandResult {
  check(good_site.replace("http://north.example", north).replace("http://south.example", south))
}

const listed_twice = CommandResult {
  exit_code: 2,
  stderr: "patrol: SITE: camera south has the same URL as another camera\n",
}

test "a slash before the query doesn't make another camera" {
  without_patrol(() => {
    expect check_urls("http://gate.example/cam?id=1", "http://gate.example/cam/?id=1")
      == listed_twice
  })
}

test "no other spelling of a host, a port, a path or a query makes another camera" {
  host = each("gate.example", "Gate.Example.", "gate.example:80")
  path = each("/peaks/north", "/peaks//north/", "/peaks/n%6Frth")
  (usual_query, query) = each(("", ""), ("", "?"), ("?id=a", "?id=a"), ("?id=a", "?id=%61"))
  without_patrol(() => {
    expect check_urls("http://gate.example/peaks/north{usual_query}", "http://{host}{path}{query}")
      == listed_twice
  })
}

test "a URL that's respelled in several ways at once doesn't make another camera" {
  without_patrol(() => {
    expect check_urls("http://gate.example/peaks/north", "http://Gate.Example:80/peaks//n%6Frth/")
      == listed_twice
  })
}

test "cameras behind one gateway are told apart by their ports, paths and queries" {
  other = each(":81/a/b?id=1", "/a/B?id=1", "/ab?id=1", "/a/b?id=2", "/a/b", "/a/b%3Fid=1")
  without_patrol(() => {
    expect check_urls("http://gate.example/a/b?id=1", "http://gate.example{other}").exit_code == 0
  })
}
