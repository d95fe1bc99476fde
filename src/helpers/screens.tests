// What people do on the page, and what several tests read back from it.
import test_tabs { BoundingBox, BrowserTab, TabStorageArea, css }

pub fn sign_in_by_form(tab: BrowserTab, name: Str, password: Str) {
  tab.type("Email", "{name}@example.com")
  tab.type("Password", password)
  tab.click("Sign in")
}

pub const search = "Insurers to invite"

// `mailbox` is the start of the insurer's address, if that isn't their name.
pub fn choose(tab: BrowserTab, name: Str, mailbox: Str? = none) {
  own_mailbox = Text(mailbox else name).lower_ascii()
  tab.type(search, "{own_mailbox}@")
  expect tab.count(css("[role=option]")) == 1
  tab.click("{own_mailbox}@example.com {name}")
}

pub fn type_quote(tab: BrowserTab, price: Str, share: Str, minimum: Str) {
  tab.type("Price", price)
  tab.type("Share you'd take (%)", share)
  tab.type("Smallest share (%)", minimum)
}

// This works on the broker's screen and on an insurer's.
pub fn try_loss(tab: BrowserTab, loss: Str) {
  tab.click("Try a loss")
  tab.type("Size of loss", loss)
}

// ## Reading

// The rows of the broker's trial.
pub fn who_pays(tab: BrowserTab) -> List<Text> { tab.texts(css(".payers tbody tr")) }

// The total of an insurer's trial, and then each layer.
pub fn own_costs(tab: BrowserTab) -> List<Text> {
  tab.texts(css(".balance dd, .own-payments tbody tr"))
}

// How much of each band of the drawing the loss doesn't reach, from the top down.
pub fn percents_faded(tab: BrowserTab) -> List<F64> {
  faded = tab.bounding_boxes(css(".unreached"))
  whole = tab.bounding_boxes(css(".block:first-child"))
  List.filled_by(whole.size, i => (100.0 * faded[i].height / whole[i].height).round())
}

// Downloads it, and returns its lines, of which the first has the headings.
pub fn spreadsheet(tab: BrowserTab) -> List<Text> {
  tab.click("Download signed lines")
  tab.downloads()[0].text().replace("\u{feff}", "").lines().map(line => Text(line))
}

pub fn keys_on_device(tab: BrowserTab) -> List<Text> {
  TabStorageArea.all.flat_map(area => tab.stored_keys(area))
}

pub fn is_inside(inner: BoundingBox, outer: BoundingBox) -> Bool {
  inner.width > 8.0
    and inner.x >= outer.x - 0.5
    and inner.y >= outer.y - 0.5
    and inner.x + inner.width <= outer.x + outer.width + 0.5
    and inner.y + inner.height <= outer.y + outer.height + 0.5
}
