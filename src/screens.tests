// How the scenes open the page's screens, fill them in and read them.
import test_tabs { BrowserTab, css }
import server/scenarios { TestClient }

// Opens a negotiation's page in a new tab.
pub fn open_page(reader: TestClient, id: Str) -> BrowserTab {
  reader.open_tab("/negotiations/{id}")
}

// Opens its points screen in one, by the address.
pub fn open_points(reader: TestClient, id: Str) -> BrowserTab {
  reader.open_tab("/negotiations/{id}/points")
}

// Goes to the points screen by the link that a side has until it has saved.
pub fn begin_points(side: TestClient, id: Str) -> BrowserTab {
  tab = open_page(side, id)
  tab.click("Give my points")
  tab
}

pub fn on_a_phone(tab: BrowserTab) -> BrowserTab {
  tab.resize(390, 800)
  tab
}

// Whether all of an element can be read without scrolling, in a window 800 pixels high. A dialog is
// drawn over the page's bars, and has one of its own.
pub fn is_in_view(tab: BrowserTab, selector: Str) -> Bool {
  box = tab.bounding_box(css(selector))
  (frame, bars) = if tab.is_visible(css("dialog")) {
    (tab.bounding_box(css("dialog")), "dialog footer")
  } else {
    (tab.bounding_box(css("main")), ".shell > header, .shell nav")
  }

  box.y >= max(frame.y, 0.0)
    and box.y + box.height <= min(frame.y + frame.height, 800.0)
    and not tab.bounding_boxes(css(bars)).any(bar => bar.overlaps(box))
}

// Fills in all of the agent's form for a new negotiation but its terms.
pub fn name_fay_and_nia(ada: BrowserTab, title: Str) {
  ada.type("Family", "fay@example.com (Fay)")
  ada.type("Nanny", "nia@example.com (Nia)")
  ada.type("Title", title)
}

pub const cant_do_six_pm = "I can't do this: Finish: 6 pm"
pub const can_do_six_pm = "I can do Finish: 6 pm after all"

// What a points screen says in a negotiation that was started from the sample one.
pub const filled_in = "Filled in from “Care for Leo”. Check them, then save."

// All that a points screen shows: its notices, and then each choice's points, with "x" if it's
// ticked and "new" if it's labeled so.
pub fn shown(tab: BrowserTab) -> Text {
  rows = tab.texts(css(".sliders h2")).map(name => {
    choices = tab.texts(css(".sliders[aria-label='{name}'] .slider > span"))
    choices.map(text => shown_for(tab, name, text)).join(", ")
  })

  (tab.texts(css("main .alert")) + [rows.join("; ")]).join(" ")
}

fn shown_for(tab: BrowserTab, name: Str, text: Str) -> Text {
  (choice, rest) = text.cut_text(" New")
  label: Text = "{name}: {choice}"
  tick = if tab.is_checked("I can't do this: {label}") { "x" } else { "" }
  "{tab.value(label)}{tick}{if rest is none { "" } else { " new" }}"
}
