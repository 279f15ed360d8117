import server/scenarios
import ./testing/command { expect_list, expect_refused, with_motif }
import ./testing/shapes { flag, wedge }

expect parse_number("2") == 2 and parse_number("02") == 2
expect Length.size.parse("42.5") == 42.5
expect parse_sheet("700x500.5") == vec2(700.0, 500.5)

test "a scheme's number is digits, and isn't 0" {
  expect parse_number(each("", "0", "00", "-1", "+1", "1.0", " 1", "one")) fails :bad_number
}

test "a length is a plain decimal number" {
  text = each("", ".", "40mm", "4 0", "40,5", "40.5.1", "+40", "-40", "1e2", "nan", "inf")
  expect Length.size.parse(text) fails :bad_length(:size)
}

test "a length's range includes both its ends" {
  (option, least, most) =
    each((Length.size, 10, 500), (Length.roller, 100, 2000), (Length.sheet, 50, 2000))
  expect option.parse("{least}") == F64(least) and option.parse("{most}.0") == F64(most)
  expect option.parse(each("{least - 1}.999", "{most}.001")) fails :bad_length(_)
}

test "a sheet has two lengths" {
  text = each("700", "700x", "x500", "700x500x300", "700 x 500", "700X500", "49x500", "700x2001")
  expect parse_sheet(text) fails :bad_length(:sheet)
}

test "refuses a wrong scheme number or length" with scenarios {
  too_large = "--print is too large, since p6 has 2 schemes with 3 colors."
  bad_size = "--size has to be a length from 10 to 500, in millimeters and with no unit"
  bad_roller = "--roller has to be a length from 100 to 2000, in millimeters and with no unit"
  bad_sheet =
    "--sheet has to be WIDTHxHEIGHT, each from 50 to 2000, in millimeters and with no unit"
  (options, message) = each(
    ("--print 3 --size 40", too_large),
    ("--print 99999999999999999999 --size 40", too_large),
    ("--print 0 --size 40", "--print has to be a scheme's number, such as 1"),
    ("--print 1 --size -40", bad_size),
    ("--print 1", "--print needs --size"),
    ("--size 40", "--size needs --print"),
    ("--roller 640", "--roller needs --print"),
    ("--print 1 --size 40 --roller 99", bad_roller),
    ("--sheet 700x500", "--sheet needs --print"),
    ("--print 1 --size 40 --sheet 700", bad_sheet),
  )
  with_motif(flag, () => expect_refused("p6 red gold teal {options}", message))
}

test "with no scheme, a request to print only has to be well-formed" with scenarios {
  with_motif(wedge, () => {
    options = "--print {each(1, 9)} --size 40 --sheet 700x500"
    expect_list("p4 red gold teal {options}", "No scheme exists for p4 with 3 colors.\n")
    expect_refused("p4 red gold teal --print 1", "--print needs --size")
  })
}
