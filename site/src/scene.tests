import test_tabs { BrowserTab, css }
import ./gait { Limb }
import ./steps { load_pattern, open_game }

with test_tabs

test "the ibex has four copies of the leg that's on the board" {
  tab = open_game()
  expect tab.count(css("#ibex .rod")) == 4 * 5 and tab.count(css("#ibex .hoof")) == 4
  load_pattern(tab, "Jansen’s strandbeest")
  expect tab.count(css("#ibex .rod")) == 4 * 11
}

test "each ledge is drawn where the rules have it" {
  tab = open_game()
  expect tab.count(css(".shelf")) == 6
  expect tab.attribute(css(".shelf[transform='translate(29 -66)'] .tread"), "width") == "23"
}

// The numbers in an attribute such as "M 1 2 L 3 4" or "translate(1 2) rotate(3)".
fn numbers(tab: BrowserTab, selector: Str, attribute: Str) -> List<F64> {
  text = tab.attribute(css(selector), attribute) else panic("there's no such attribute")
  text.replace("(", " ").replace(")", " ").split(' ').list().filter_map(word => word.to_float())
}

test "as the ibex climbs, each rod is drawn at its length, and some hoof is drawn on a ledge" {
  tab = open_game()
  load_pattern(tab, "Chebyshev’s lambda")
  tab.click("Climb")
  tab.click("Skip to the end")

  for moment in ["450", "700", "1000"] {
    tab.type("Moment of the climb", moment)
    var hoof_heights = List<F64>()
    for limb in Limb.all {
      // The web comes first, and then each rod follows its dark edge.
      for index, length in [10.0, 25.0, 25.0, 50.0, 25.0] {
        ends = numbers(tab, "#ibex .{limb.name} .rod:nth-child({3 + 2 * index})", "d")
        expect (ends[0] - ends[2]).hypot(ends[1] - ends[3]).is_near(length, 0.003)
      }

      groups: List<Text> = [
        "#ibex",
        "#ibex .{limb.name}",
        "#ibex .{limb.name} .linkage > g:last-child",
      ]
      hoof_heights.push(-groups.sum(group => numbers(tab, group, "transform")[1]).round_to(3))
    }

    expect hoof_heights.any(height => [66.0, 100.0, 133.0, 165.0, 202.0].has(height))
  }
}
