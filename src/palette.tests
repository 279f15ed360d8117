import server/scenarios
import ./testing/command { expect_list, expect_refused, refusal, run_tool, saved, with_motif }
import ./testing/shapes { flag, wedge }

expect parse(["teal", "#e4572e", "rgb(1 2 3)"]).count() == 3
expect parse(["red"]) fails :wrong_count(1)
expect parse(["red", "blue", "gold", "teal", "pink"]) fails :wrong_count(5)
expect parse(["red", "bleu"]) fails :unknown("bleu")
expect parse(["red", "transparent"]) fails :see_through("transparent")
expect parse(["red", "blue", "#f00"]) fails :repeated("red", "#f00")
expect parse(["gold", "red"]).find("#f00") == 1

test "a color that's too vivid for sRGB is clamped, as an ink or as a paper" {
  (vivid, clamped) = each(("color(display-p3 1 0 0)", "#ff0000"), ("oklch(0.9 0.3 140)", "#4bff00"))
  expect parse([vivid, "navy"]).inks[0].value == colors.parse(clamped)

  var chosen = parse(["white", "navy"])
  chosen.name_paper(vivid)
  expect chosen.paper() == colors.parse(clamped)
}

test "refuses wrong colors" with scenarios {
  with_motif(wedge, () => {
    expect_refused("p1 red", "expected two to four colors, but got 1")
    expect_refused("p1 red #f00", "red and #f00 are the same color")
    expect_refused("p1 red transparent", "transparent isn't opaque")

    unknown = "bleu isn't a color. Use a CSS color, such as teal or '#e4572e'"
    expect_refused("p1 red bleu", unknown)
    expect_refused("p1 red gold --first bleu", unknown)
  })
}

test "refuses a vivid color that's clamped to another of the colors" with scenarios {
  vivid = "color(display-p3 1 0 0)"
  with_motif(
    flag,
    () => expect_refused("p6 red teal '{vivid}'", "red and {vivid} are the same color"),
  )
}

test "accepts close colors, and numbers with only commas between them" with scenarios {
  expected = """
    p6 has 1 scheme with 2 colors.

    p6-2-colors-01.svg
      sixth turn: #f00 <-> #fe0000
      lower third turn: no change

    """
  with_motif("0,0,6,2,1,4,1,9,0,9\n", () => expect_list("p6 #f00 #fe0000", expected))
}

test "--first chooses the first copy's color" with scenarios {
  first_copy = `transform="matrix(1,0 0,1 0,0)" fill=`
  with_motif(wedge, () => {
    plain = run_tool("p6 red gold teal", "plain")
    expect run_tool("p6 red gold teal --first teal", "other") == plain
    expect saved("plain/p6-3-colors-01.svg").contains("{first_copy}\"#ff0000\"")
    expect saved("other/p6-3-colors-01.svg").contains("{first_copy}\"#008080\"")
    expect run_tool("p6 red gold teal --first navy", "other")
      == refusal("navy isn't one of the colors that you listed")
  })
}
