// A second copy of a season cover, whose date a volunteer has put in other words.
import ./fixtures { Report, in_volumes, report_on, seasons_from }

test "a second copy of a winter that gives its other year is the same issue" {
  lines = in_volumes(seasons_from(1980, 8), 4)
  expect report_on(lines + ["Winter 1981, 1, 4"]) == Report { count: "8 of 8", copies: 9 }
}
