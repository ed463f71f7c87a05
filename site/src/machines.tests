// The machines that several of the page's tests build, by the clicks that a player would make.
import test_tabs { BrowserTab, css }
import ./driver { click_peg, go_to, place, set_teeth_at, slider, teeth_at }

// Places a ratchet, and links it to a piston.
pub fn add_ratchet(tab: BrowserTab, column: Int, teeth: Int, piston: Int) {
  place(tab, "Ratchet", column, 0)
  tab.type(slider, "{teeth}")
  tab.click(css(".inspector label", text: "Piston {piston}"))
}

// In First Light, two beeswax pistons each drive a ratchet of 5 teeth. They win on Thursday at
// 10:50. These are the very steps of README.md's example, so change the two together.
pub fn build_beeswax_pair(tab: BrowserTab) {
  click_peg(tab, -2, 1)
  tab.click("Beeswax")
  set_teeth_at(tab, -3, 5)
  place(tab, "Piston", -1, 1)
  tab.click("Beeswax")
  add_ratchet(tab, -1, 5, 2)
}

const pair_ratchets = [-3, -1]

pub fn set_pair_teeth(tab: BrowserTab, teeth: Int) {
  for column in pair_ratchets { set_teeth_at(tab, column, teeth) }
}

pub fn pair_teeth(tab: BrowserTab) -> List<Text> { pair_ratchets.map(it => teeth_at(tab, it)) }

// Two paraffin pistons side by side, on the first cave's one ratchet.
pub fn build_team(tab: BrowserTab, teeth_a_stroke: Int) {
  place(tab, "Piston", -3, 1)
  tab.click("Ratchet 1")
  set_teeth_at(tab, -3, teeth_a_stroke)
}

// Adds a latch to The Blinker's own machine, which then wins on Saturday at 08:56.
pub fn build_latched_blinker(tab: BrowserTab) {
  go_to(tab, "The Blinker")
  place(tab, "Latch", -4, 1)
  tab.click("Piston 1")
}

// Leaves none of them selected, so that the page shows a long summary.
pub fn build_four_pistons(tab: BrowserTab) {
  go_to(tab, "Great Deep")
  for column in 1..=4 { place(tab, "Piston", column, 1) }
  tab.press("escape")
}

// Builds in the last cave: two blinkers, and four more pistons with a ratchet each.
pub fn build_large_machine(tab: BrowserTab) {
  tab.click("Great Deep")
  for i, (column, tier) in [(-1, 1), (1, 1), (-3, 1), (-3, 3), (3, 3), (-4, 2)] {
    place(tab, "Piston", column, tier)
    tab.click("Stout")
    place(tab, "Ratchet", [-1, 2, -3, -4, 4, -5][i], 0)
    tab.type(slider, "6")
    tab.click("Piston {i + 1}")
    if i >= 2 { continue }
    place(tab, "Shade", column, 3)
    tab.click("Piston {i + 1}")
    place(tab, "Latch", 2 * column, 1)
    tab.click("Piston {i + 1}")
  }
}
