// Reads what the page says, and what it has saved.
import json
import test_tabs { BrowserTab, css }
import ./wall { Wall }

pub fn saved_wall(tab: BrowserTab) -> Wall? {
  json.try_decode<Wall>(try tab.stored(:local, "wall"))
}

pub fn selected_name(tab: BrowserTab) -> Text { tab.texts(css(".inspector h2")).join(", ") }

// Each opening's name, left jamb, width, sill and head, as the sheet lists them.
pub fn listed_openings(tab: BrowserTab) -> List<Text> { tab.texts(css(".openings tbody tr")) }

// The figures under the drawing.
pub fn summary(tab: BrowserTab) -> List<Text> { tab.texts(css(".summary dd")) }

pub fn diagnosis(tab: BrowserTab) -> Text { tab.texts(css(".diagnosis")).join("") }

pub fn verdict(tab: BrowserTab) -> Text { tab.texts(css(".verdict")).join("") }

pub fn is_green(tab: BrowserTab) -> Bool { tab.count(css(".verdict.clean")) == 1 }

// What the site sheet says of the openings that miss the bond.
pub fn sheet_misfits(tab: BrowserTab) -> List<Text> { tab.texts(css(".site-sheet .misfits li")) }

pub fn is_asking(tab: BrowserTab) -> Bool { tab.count(css("dialog")) == 1 }

pub fn shown_units(tab: BrowserTab) -> Text {
  tab.texts(css("[aria-label=Units] [aria-pressed=true]")).join("")
}

pub fn notices(tab: BrowserTab) -> Text { tab.texts(css(".toast")).join(" ") }
