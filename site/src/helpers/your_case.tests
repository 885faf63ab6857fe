// Readings of "Your case" that the page tests share.
import test_tabs { BrowserTab, css }

// Each arrow's name, as in "Van → Gulls".
pub fn arrow_names(tab: BrowserTab) -> List<Text> { tab.texts(css(".case .arrows b")) }

// All that each arrow's line says: its name, its standing, its figures and any remark.
pub fn arrow_lines(tab: BrowserTab) -> List<Text> { tab.texts(css(".case .arrows .line")) }

pub fn loose_ends(tab: BrowserTab) -> List<Text> { tab.texts(css(".case .loose-ends li")) }

pub fn turn_message(tab: BrowserTab) -> Text { tab.texts(css(".case [role=status]")).join("") }

// What these pairs' lines say at Saltings, after trials of the worms and then of the gulls.
pub const worms_to_gulls = "Worms → Gulls Shown more, 7 of 7 on, 0 of 7 off"
pub const worms_to_van = "Worms → Van Hinted more, 4 of 7 on, 0 of 7 off"
pub const gulls_to_van = "Gulls → Van Shown more, 7 of 7 on, 1 of 7 off"

// The arrows' lines are numbered from 1.
pub fn line_selector(line: Int) -> Text { ".arrows li:nth-child({line})" }

pub fn turn_button(line: Int) -> Text { css("{line_selector(line)} .turn") }
