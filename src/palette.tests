test "a color that's too vivid for sRGB is clamped, as an ink or as a paper" {
  (vivid, clamped) = each(("color(display-p3 1 0 0)", "#ff0000"), ("oklch(0.9 0.3 140)", "#4bff00"))
  expect parse([vivid, "navy"]).inks[0].value == colors.parse(clamped)

  var chosen = parse(["white", "navy"])
  chosen.name_paper(vivid)
  expect chosen.paper() == colors.parse(clamped)
}

expect parse(["teal", "#e4572e", "rgb(1 2 3)"]).count() == 3
expect parse(["red"]) fails :wrong_count(1)
expect parse(["red", "blue", "gold", "teal", "pink"]) fails :wrong_count(5)
expect parse(["red", "bleu"]) fails :unknown("bleu")
expect parse(["red", "transparent"]) fails :see_through("transparent")
expect parse(["red", "blue", "#f00"]) fails :repeated("red", "#f00")
expect parse(["gold", "red"]).find("#f00") == 1
