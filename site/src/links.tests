// The legs and links that the tests share. notation.stet says how a leg is written.
import test_tabs { BrowserTab }

pub const walk = "90.270.0.180"
pub const trot = "180.0.0.180"
pub const pronk = "0.0.0.0"

// Cliffs are numbered from 1, as they are in any link.
pub fn link_to(leg: Str, cliff: Int = 1, timing: Str = walk) -> Text {
  "/?cliff={cliff}&leg={leg}&timing={timing}"
}

// The link that the page gives for what's on its board, without the site's name.
pub fn link_in(tab: BrowserTab) -> Text {
  tab.click("Copy a link")
  "/?{(tab.copied() else "").cut('?').1 else panic("no link was copied")}"
}

// These pins have the rods and the hoof of the starting leg, which Chebyshev's lambda shares.
pub fn five_rods(pins: Str) -> Text { "{pins}_r1.3_r2.3_r1.4_r3.4_h4" }

pub fn starting_leg(crank: (Int, Int) = (7, 0), hoof: (Int, Int) = (46, 6)) -> Text {
  five_rods("c{crank.0}.{crank.1}_a2.22_j28.28_j{hoof.0}.{hoof.1}")
}

pub fn lambda(hoof: (Int, Int) = (40, 20)) -> Text {
  five_rods("c0.-10_a0.20_j20.5_j{hoof.0}.{hoof.1}")
}

pub const rocker = "c7.0_a6.-24_j44.-20_r1.3_r2.3_h3"
pub const zigzagger = "w-3.4_a4.11_j54.-9_r1.3_r2.3_h3"

// These three win, in 4.7 s for 40 cogs, in 5.8 s for 37, and in 5.8 s for 32.
pub const winners_link = link_to(starting_leg(crank: (11, 0)))
pub const lambdas_link = link_to(lambda())
pub const zigzaggers_link = link_to(zigzagger, cliff: 6, timing: "350.195.130.320")

pub const winners_best = "Best 4.7 s, 40 cogs"

// This is easy to tell from a player's own leg, by its pin at (5, 5).
pub const friends_link = link_to("c5.5_h1", timing: pronk)
