import ./motif
import ./palette
import ./testing/contrast_model { channels_of, is_easy_to_see }
import ./testing/picture { Picture }
import ./testing/samples { first_swatch }
import ./testing/shapes { wedge }

test "a paper that shows every ink is used as it's named" {
  (ink, paper) = each(
    ("pink", "white"),
    ("#ddd", "white"),
    ("#dedede", "white"),
    ("#eaeaea", "white"),
    ("crimson", "firebrick"),
    ("navy", "black"),
    ("#000040", "black"),
    ("black", "#000040"),
    ("#1a1a1a", "black"),
  )
  var chosen = palette.parse(["teal", ink])
  chosen.name_paper(paper)
  expect chosen.paper() == colors.parse(paper)
}

test "a paper that would hide an ink is refused" {
  (ink, paper) = each(
    ("white", "#fff"),
    ("ivory", "white"),
    ("#ebebeb", "white"),
    ("#040404", "black"),
    ("black", "#131313"),
    ("#191919", "black"),
    ("#140000", "black"),
    ("black", "#001400"),
    ("#000014", "black"),
    ("#00003f", "black"),
  )
  var names: List<Text> = ["teal", "gold", "blue"]
  names.insert(each(0..=3), ink)
  var chosen = palette.parse(names)
  expect chosen.name_paper(paper) fails palette.Problem.hidden(_, _)
}

fn hex_of(channels: [Int]) -> Text { "#{channels.map(channel => channel.hex(2)).join("")}" }

// Each ink is only a little way from the paper, since that's where the limit is.
test "any paper is drawn as it's named, unless it hides a color" (
  paper_channels: [u8; 3],
  offsets: [i8; 3],
) {
  dimming = each(1, 8)
  behind = paper_channels.map(channel => Int(channel) / dimming)
  near = List.filled_by(3, i => (behind[i] + offsets[i] / 3).clamp(0, 255))
  (paper_name, ink) = (hex_of(behind), hex_of(near))
  names: List<Text> = [hex_of(behind.map(channel => (channel + 128) % 256)), ink]
  is_clear = names.all(name => is_easy_to_see(name, paper_name))

  drawn = motif.parse(wedge)
  if not is_clear {
    expect first_swatch(drawn, :p1, names, paper_name) fails palette.Problem.hidden(_, _)
    return
  }

  // Whatever the rule says, a color that's all but the paper's own mustn't be drawn.
  expect [0, 1, 2].any(i => (near[i] - behind[i]).abs() > 10)

  shown = picture.parse(first_swatch(drawn, :p1, names, paper_name))
  plain = picture.parse(first_swatch(drawn, :p1, names))
  expect shown == Picture { ..plain, paper: paper_name, pen: shown.pen }

  // A middle gray is about this far from both pens.
  expect contrast_model.oklab_distance(shown.pen, paper_name) >= 0.3
}

// Generated colors seldom land on both sides of a limit, so this walks through each one.
test "a paper is accepted just when the color is easy to see on it" {
  paper_name = each("black", "#0a0a18", "#00003f", "#400000", "gray", "#f3e2c7", "white")
  varied = each(1..8)  // This has a bit for each channel.
  behind = channels_of(paper_name)
  for level in 0..256 {
    ink = hex_of(List.filled_by(3, i => if (varied >> i) & 1 == 1 { level } else { behind[i] }))
    var chosen = palette.parse([ink, "#1fd12b"])
    is_accepted = {
      chosen.name_paper(paper_name)
      true
    } catch :hidden(_, _) {
      false
    }

    expect is_accepted == is_easy_to_see(ink, paper_name)
  }
}
