// Steps and readings that the page tests share. The canvas sends them to Chromium, and whichever
// runs first waits for it to start, so each of them sets a longer time limit.
import test_tabs { BrowserTab, TestColor, css, open_blank_tab, role, wait }
import web
import ../picture/layout { Point, lay_out, picture_width }
import ../rules/samples { starlite }
import ../rules/sign { Sign }

// The middle of a T or an I is on its tube, so this sign has many places where a color can be read.
pub const test_sign = "Little Tahiti Inn\nTwin suites, tiki torches"

pub fn open_page(address: Str = "/") -> BrowserTab {
  tab = open_blank_tab()
  tab.set_frame_rate(2)
  tab.visit(address)
  tab
}

// Opens the link to a game or a match. This doesn't use the page's own code for links, since a
// mistake there would then be in the tests too.
pub fn open_deal(
  typed: Str,
  seed: Int,
  rival: Str = "friend",
  play: Str? = none,
  side: Str? = none,
  deal2: Str? = none,
  cuts: Str? = none,
) -> BrowserTab {
  var link: Href = "/?sign={typed}&deal={seed}&rival={rival}"
  if play is some(length) { link = "{link}&play={length}" }
  if side is some(color) { link = "{link}&side={color}" }
  if deal2 is some(second) { link = "{link}&deal2={second}" }
  if cuts is some(record) { link = "{link}&cuts={record}" }
  open_page("{link}")
}

pub fn start_game(rival: Str = "friend", cuts: Str = "") -> BrowserTab {
  open_deal(test_sign, 1, rival: rival, cuts: cuts)
}

// It's Blue's turn, and the sign's first S is on circuit 16.
pub fn starlite_game() -> BrowserTab { open_deal(starlite, 7, cuts: "5") }

pub fn starlite_match(cuts: Str, rival: Str = "friend", deal2: Str? = none) -> BrowserTab {
  open_deal(starlite, 7, rival: rival, play: "match", deal2: deal2, cuts: cuts)
}

// The pauses keep a button and the breaker that takes its place from counting as a double press.
pub fn cut_in_turn(tab: BrowserTab, circuits: [Int]) {
  wait(1s)
  for circuit in circuits { tab.click("Circuit {circuit}") }
  wait(1s)
}

// A list's heading, and then its words.
pub fn list_of(tab: BrowserTab, side: Str) -> Text {
  tab.texts(css(".word-list.{side} :is(h2, strong)")).join(" ")
}

pub fn in_address(tab: BrowserTab, name: Str) -> Text {
  web.query_pairs(tab.address()).first_where(pair => pair.0 == name)?.1 else ""
}

pub fn number_in_address(tab: BrowserTab, name: Str) -> Int {
  in_address(tab, name).to_int() else panic("the address has no such number")
}

pub fn open_shared_link(tab: BrowserTab) -> BrowserTab {
  tab.click("Share deal")
  link = tab.copied() else panic("nothing was copied")
  expect link.starts_with("http")
  open_page("/?{link.cut('?').1 else ""}")
}

pub fn news(tab: BrowserTab) -> Text { tab.texts(css(".news"))[0] }

// A poor deal's notice, if one is showing.
pub fn notices(tab: BrowserTab) -> List<Text> { tab.texts(css(".poor-deal")) }

pub const one_cut_notice = "Pink can win with one cut. Deal again, or try a more varied sign."
pub const draw_notice = "Perfect play ends in a draw. Deal again, or try a more varied sign."

pub fn deal_again_buttons(tab: BrowserTab) -> Int { tab.count(role(:button, "Deal again")) }

pub fn score(tab: BrowserTab) -> Text { tab.texts(css(".scoreboard li")).join(", ") }

pub fn word_rows(tab: BrowserTab) -> List<Text> { tab.texts(css(".word")) }

// The circuits whose breakers have been thrown.
pub fn thrown(tab: BrowserTab) -> List<Text> { tab.texts(css(".breaker.cut b")) }

pub fn is_in_sight(tab: BrowserTab, selector: Str, screen_height: Int) -> Bool {
  boxes = tab.bounding_boxes(css(selector))
  not boxes.is_empty()
    and boxes.all(box => box.y >= 0.0 and box.y + box.height <= F64(screen_height))
}

// The sign's letters as a screen reader gets them, with an underscore for each dark one.
pub fn spoken_letters(tab: BrowserTab) -> Text {
  label =
    tab.name_of(css(".neon-sign")).strip_prefix("A neon sign that says ") else panic("no label")
  label.bytes.filter(character => character is 'A'..='Z' | '_').utf8_lossy()
}

// Where the middle of one of the sign's letters is, in pixels from the canvas's corner.
pub fn middle_of(tab: BrowserTab, letter: Int, typed: Str = test_sign) -> Point {
  on_canvas(tab, lay_out(Sign.read(typed)).letters[letter].frame.center())
}

pub fn pixels_per_unit(tab: BrowserTab) -> F64 {
  tab.bounding_box(css("#sign")).width / picture_width
}

// Where a point of the picture is, in pixels from the canvas's corner.
pub fn on_canvas(tab: BrowserTab, point: Point) -> Point {
  scale = pixels_per_unit(tab)
  Point { x: point.x * scale, y: point.y * scale }
}

pub fn point_at_canvas(tab: BrowserTab, point: Point) {
  tab.point_at(css("#sign"), point.x, point.y)
}

pub fn click_canvas(tab: BrowserTab, point: Point) { click_at(tab, css("#sign"), point) }

pub fn click_at(tab: BrowserTab, target: Str, point: Point) {
  tab.point_at(target, point.x, point.y)
  tab.pointer_down()
  tab.pointer_up()
}

// A step scrolls its target into view, which a finger wouldn't, so the target is the whole page.
fn tap_sign(tab: BrowserTab, point: Point) {
  (page, sign) = (tab.bounding_box(css("main")), tab.bounding_box(css("#sign")))
  tab.finger_down(css("main"), sign.x - page.x + point.x, sign.y - page.y + point.y)
  tab.finger_up()
}

pub fn tap_letter(tab: BrowserTab, letter: Int, typed: Str = test_sign) {
  tap_sign(tab, middle_of(tab, letter, typed: typed))
}

pub fn tap_number(tab: BrowserTab, letter: Int, typed: Str = test_sign) {
  tap_sign(tab, on_canvas(tab, lay_out(Sign.read(typed)).letters[letter].tag_frame().center()))
}

pub fn color_of(tab: BrowserTab, letter: Int) -> TestColor {
  middle = middle_of(tab, letter)
  tab.color_at(css("#sign"), middle.x, middle.y)
}

// The places of test_sign's Ts and Is.
pub fn stems() -> List<Int> {
  letters = Sign.read(test_sign).letters()
  List.filled_by(letters.size, at => at).filter(at => letters[at] is 'T' | 'I')
}
