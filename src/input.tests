import random
import unicode
import ./plan { Plan }
import ./samples { january }

// Sound sheets, with any given rows added at their ends.
fn sheets(screen: Str = "", shop: Str = "", notice: Str = "", booking: Str = "") -> Sheets {
  Sheets {
    screens: "screen,zone,seconds\ngate,East,60\nhall,EAST,90.5\nstairs,西,30\n{screen}",
    shops: "shop,category\nMenya,ラーメン\nTora,ﾗｰﾒﾝ\nKeys,\n{shop}",
    notices: "id,clip,seconds,plays,zones,from,until,required\nN,exit.png,10,2,all,2027-01-01,,yes\n{notice}",
    bookings: "id,shop,clip,seconds,plays,zones,from,until\nB,tora,t.mp4,15,3,east; 西,2027/1/5,2027/1/9\n{booking}",
  }
}

fn problems(given: Sheets) -> Text {
  _ = parse(given, january(1)) catch e { return e.problems.join("\n") }
  ""
}

test "each zone, shop and category gets one spelling" {
  mall = parse(sheets(), january(1))
  expect mall.screens[1] == Screen { name: "hall", zone: "East", limit: 90_500 }
  expect mall.items[1] == Item {
    id: "B",
    kind: :booking(Shop { name: "Tora", category: "ラーメン" }),
    clip: "t.mp4",
    length: 15_000,
    plays: 3,
    zones: ["East", "西"],
    first_day: january(5),
    last_day: january(9),
  }
}

test "a notice may be for all zones, with no last day, and required or not" {
  items = parse(sheets(notice: "O,o.png,5,1,east,2027-01-01,,No"), january(1)).items
  expect items[0].zones == ["East", "西"] and items[0].last_day is none
  expect items[0].kind == :required_notice and items[1].kind == :optional_notice
}

test "mistakes in screens" {
  (row, message) = each(
    ("Gate,east,60", `screen "Gate" is used twice`),
    ("..,east,60", `screen ".." can't be a folder's name`),
    ("a/b,east,60", `screen "a/b" can't be a folder's name`),
    ("lift,All,60", `zone "All" is the word for every zone`),
    ("lift,a;b,60", `zone "a;b" has to be one name`),
  )

  expect problems(sheets(screen: row)) == "screens.csv line 5: {message}"
}

test "a screen's name has to fit on a disk" {
  expect problems(sheets(screen: "{"あ".repeat(85)},east,60")) == ""
  expect problems(sheets(screen: "{"あ".repeat(85)}a,east,60"))
    .ends_with("can't be a folder's name")
}

test "mistakes in shops" {
  expect problems(sheets(shop: "TORA,soba\nPan,coffee、bakery")) == """
    shops.csv line 5: shop "TORA" is used twice
    shops.csv line 6: category "coffee、bakery" has to be one name
    """
}

test "a notice has to say whether it's required" {
  expect problems(sheets(notice: "O,o.png,5,1,all,2027-01-01,,maybe"))
    == `notices.csv line 3: required "maybe" isn't yes or no`
}

test "mistakes in bookings" {
  (row, message) = each(
    ("n,Keys,k.mp4,5,1,all,2027/1/1,2027/1/2", `id "n" is used twice`),
    ("C,Kees,k.mp4,5,1,all,2027/1/1,2027/1/2", `shop "Kees" isn't in shops.csv`),
    ("C,Keys,../k.mp4,5,1,all,2027/1/1,2027/1/2", `clip "../k.mp4" isn't a plain file name`),
    ("C,Keys,k.mp4,5,1,east;north,2027/1/1,2027/1/2", `no screen is in the zone "north"`),
    ("C,Keys,k.mp4,5,1,all,2027/1/3,2027/1/2", `until "2027/1/2" is before from`),
    ("C,Keys,k.mp4,5,1,all,2027/1/1,", "until is blank, and a booking has to end"),
    ("C,Tora,t.mp4,5,1,all,2027/1/9,2027/1/20", `seconds "5" isn't what B gives for the same clip`),
  )

  expect problems(sheets(booking: row)) == "bookings.csv line 3: {message}"
}

test "a clip may have a new length once its old booking is over" {
  expect problems(sheets(booking: "C,Tora,t.mp4,5,1,all,2027/1/10,2027/1/20")) == ""
}

test "a row that's over leaves its id and its clip's seconds free" {
  rows = """
    B,Tora,t.mp4,30,1,east,2026/12/1,2027/1/5
    ,Gone,old/x.mp4,long,0,north,2026-05-01,2026-05-01
    """
  given = sheets(notice: "N,exit.png,5,1,north,2026-01-01,2027-01-05,maybe", booking: rows)
  expect parse(given, january(6)) == parse(sheets(), january(6))
}

test "old dates don't excuse a row's wrong order or width, and lines are the file's" {
  (row, message) = each(
    ("C,Keys,k.mp4,5,1,all,2026/1/3,2026/1/2", `until "2026/1/2" is before from`),
    (
      "C,Keys,k.mp4,5,1,all,2026/1/1,2026/1/2,",
      "a row has a different number of cells than the header",
    ),
  )

  expect problems(sheets(booking: "C,Gone,k.mp4,5,1,all,2026/1/1,2026/1/2\n{row}"))
    == "bookings.csv line 4: {message}"
}

test "a damaged sheet is read or refused, without a panic" (position: u16, new_byte: Ascii?) {
  var damaged = copy sheets().bookings.bytes
  index = Int(position) % damaged.size
  if new_byte is some(byte) { damaged[index] = byte } else { damaged.truncate(index) }
  found = problems(Sheets { ..sheets(), bookings: damaged.utf8_lossy() })
  expect found.lines().all(line => line.starts_with("bookings.csv"))
}

// Otherwise it would count as placed, and play nowhere.
test "whichever screens are lost, each row that's accepted is for some screen" {
  rows = ["gate,east,60", "hall,east,60", "stairs,西,30"].filter(_ => each(true, false))
  zones = each("all", "east", "西", "east;西", ";")
  given = Sheets {
    ..sheets(),
    screens: "screen,zone,seconds\n{rows.join("\n")}",
    bookings: sheets().bookings.replace("east; 西", zones),
  }

  mall = parse(given, january(1)) catch _ {
    expect zones != "all" or rows.is_empty()
    return
  }

  expect mall.items.all(item => mall.screens.any(screen => item.is_for(screen)))
}

// The category that's shown for a shop, when the shop above it has the `first` one.
fn shown_after(first: Str, second: Str) -> Text? {
  given = Sheets { ..sheets(), shops: "shop,category\nMenya,{first}\nTora,{second}" }
  parse(given, january(1)).items[1].shop()?.category
}

// Each letter, with the marks that repeat one. The last four hiragana are two characters each,
// though their katakana are one.
const hiragana =
  "あいうえおかきくけこさしすせそたちつてとなにぬねのはひふへほまみむめもやゆよらりるれろわゐゑをん"
    + "がぎぐげござじずぜぞだぢづでどばびぶべぼぱぴぷぺぽゔぁぃぅぇぉゕゖっゃゅょゎゝゞ"
    + "わ\u{3099}ゐ\u{3099}ゑ\u{3099}を\u{3099}"

const katakana =
  "アイウエオカキクケコサシスセソタチツテトナニヌネノハヒフヘホマミムメモヤユヨラリルレロワヰヱヲン"
    + "ガギグゲゴザジズゼゾダヂヅデドバビブベボパピプペポヴァィゥェォヵヶッャュョヮヽヾ"
    + "ヷヸヹヺ"

test "in a category, each hiragana is the same as its katakana, and as no other" {
  (ones, others) = (unicode.graphemes(hiragana).list(), unicode.graphemes(katakana).list())
  expect ones.size == 92 and others.size == 92
  for i, one in ones {
    for j, other in others {
      expect shown_after(one, other) == if i == j { one } else { other }
    }

    expect shown_after("{others[i]}bar", "{unicode.nfd(one)}\u{200b} ＢＡＲ") == "{others[i]}bar"
  }
}

test "in a category, a voicing mark that's typed apart joins its letter" {
  expect shown_after("パン", each("は゜ん", "ハ゜ン", "ﾊﾟﾝ")) == "パン"
}

test "a category in another script, or with another sound, is another category" {
  (first, second) =
    each(("ramen", "ラーメン"), ("拉麺", "らーめん"), ("ramen", "拉麺"), ("ぱん", "ﾊﾞﾝ"))
  expect shown_after(first, second) == second
}

test "たけ and タケ are two shops, zones, screens and ids" {
  given = sheets(
    screen: "たけ,たけ,60\nタケ,タケ,60",
    shop: "たけ,\nタケ,",
    booking: "たけ,たけ,a.mp4,5,1,たけ,2027/1/1,2027/1/2\nタケ,タケ,a.mp4,5,1,タケ,2027/1/1,2027/1/2",
  )

  mall = parse(given, january(1))
  for at, name in ["たけ", "タケ"] {
    expect mall.screens[3 + at] == Screen { name, zone: name, limit: 60_000 }
    item = mall.items[2 + at]
    expect item.id == name and item.shop()?.name == name and item.zones == [name]
  }
}

test "categories that share a part are refused, even if their shops have no bookings" {
  (rows, message) = each(
    ("A,coffee\nB,Coffee\u{ff0f}bakery", "category \"Coffee\u{ff0f}bakery\" overlaps \"coffee\""),
    ("A,カフェ・ぱん\nB,パン & ケーキ", `category "パン & ケーキ" overlaps "カフェ・ぱん"`),
    ("A,soba\nB,soba/らーめん", `category "soba/らーめん" overlaps "ラーメン"`),
    ("A,tea/cake\nB,tea&cake", `category "tea&cake" overlaps "tea/cake"`),
  )

  expect problems(sheets(shop: rows)) == "shops.csv line 6: {message}"
}

test "a category that overlaps no other is fine, however many shops have it" {
  expect problems(sheets(shop: "A,カフェ・喫茶\nB,かふぇ・喫茶\nC,ネットカフェ\nD,カフェ・喫茶"))
    == ""
  expect shown_after("カフェ・喫茶", "かふぇ・喫茶") == "カフェ・喫茶"
}

// Categories are drawn as lists of these, so the tests know what one means without reading it.
table Piece | is_mark: Bool | spellings: Str {
  coffee    | false         | "coffee, Coffee ,ＣＯＦＦＥＥ"
  bread     | false         | "パン,ぱん,ﾊﾟﾝ"
  cafe      | false         | "カフェ,かふぇ,か フェ"
  tea       | false         | "喫茶,喫\u{200b}茶"
  slash     | true          | "/,\u{ff0f}, / "
  dot       | true          | "・,･"
  ampersand | true          | "&,＆"
}

data DrawnCategory { pieces: List<Piece>, spelling: Text }

// One for each of a few shops. Often it's an earlier shop's, spelled afresh.
fn draw_categories(edit rng: random.Rng) -> List<DrawnCategory> {
  var drawn = List<DrawnCategory>()
  for _ in 0..2 + rng.below(4) {
    pieces = if rng.chance(0.3) and rng.choice(drawn) is some(earlier) {
      copy earlier.pieces
    } else {
      List.filled_by(1 + rng.below(5), _ => Piece.all[rng.below(Piece.all.size)])
    }

    spelled = pieces.filter_map(piece => rng.choice(piece.spellings.split(',').list()))
    drawn.push(DrawnCategory { pieces, spelling: spelled.join("") })
  }

  drawn
}

fn share_a_part(a: DrawnCategory, b: DrawnCategory) -> Bool {
  others = b.pieces.split_where(piece => piece.is_mark)
  a.pieces.split_where(piece => piece.is_mark).any(part => not part.is_empty() and others.has(part))
}

// Each shop is booked once on an otherwise empty screen. Its name and id are its position.
fn sheets_for(drawn: [DrawnCategory]) -> Sheets {
  var given = Sheets {
    screens: "screen,zone,seconds\ngate,east,60",
    shops: "shop,category",
    notices: sheets().notices.lines()[0],
    bookings: sheets().bookings.lines()[0],
  }

  for at, category in drawn {
    given.shops += "\n{at},{category.spelling}"
    given.bookings += "\n{at},{at},{at}.mp4,5,1,all,2027/1/1,2027/1/1"
  }

  given
}

test "shops whose categories match or share a part are never neighbors" (seed: Int) {
  var rng = random.new(seed)
  drawn = draw_categories(edit rng)
  mall = parse(sheets_for(drawn), january(1)) catch _ { return }
  plays = Plan(mall, january(1), Set.of(mall.items.map(item => item.clip))).loops[0].plays
  shops = plays.filter_map(play => play.id.to_int())
  for at, shop in shops {
    next = shops[(at + 1) % shops.size]
    if next == shop { continue }
    expect drawn[shop].pieces != drawn[next].pieces and not share_a_part(drawn[shop], drawn[next])
  }
}

test "just the rows that overlap an earlier one are reported, each with the earliest" (seed: Int) {
  var rng = random.new(seed), expected = List<Text>()
  drawn = draw_categories(edit rng)
  for at, later in drawn {
    earliest = drawn[..at].first_where(
      earlier => earlier.pieces != later.pieces and share_a_part(earlier, later)
    ) else continue
    expected.push(
      "shops.csv line {at + 2}: category \"{later.spelling.trim()}\" overlaps \"{earliest.spelling.trim()}\""
    )
  }

  expect problems(sheets_for(drawn)) == expected.join("\n")
}

// Sheets with the weekdays column, and just these notices and bookings.
fn weekly_sheets(notice: Str = "", booking: Str = "") -> Sheets {
  Sheets {
    ..sheets(),
    notices: "{sheets().notices.lines()[0]},weekdays\n{notice}",
    bookings: "{sheets().bookings.lines()[0]},weekdays\n{booking}",
  }
}

test "anything but days' names in weekdays is a mistake" {
  cell = each(
    "mon-fri",
    "all",
    "sat;",
    ";sat",
    "sat;;sun",
    ";",
    "sat sun",
    "monday",
    "土日",
    "月曜",
    "1",
  )
  given = weekly_sheets(
    notice: "N,n.png,5,1,all,2027/1/1,,no,{cell}",
    booking: "B,Keys,k.mp4,5,1,all,2027/1/1,2027/1/31,{cell}",
  )

  expect problems(given) == """
    notices.csv line 2: weekdays "{cell}" isn't a list of days such as sat;sun
    bookings.csv line 2: weekdays "{cell}" isn't a list of days such as sat;sun
    """
}

test "weekdays have to leave a row some day, even one that has passed" {
  no_day = `notices.csv line 2: weekdays "sat;sun" leaves no day between from and until`
  (dates, message) = each(
    ("2027/1/4,2027/1/8", no_day),
    ("9999/12/27,", no_day),
    ("2027/1/3,2027/1/8", ""),
    ("2027/1/4,2027/1/9", ""),
    ("2027/1/4,", ""),
    ("2026/12/27,2027/1/1", ""),
    ("2027/1/3,2027/1/2", `notices.csv line 2: until "2027/1/2" is before from`),
  )

  expect problems(weekly_sheets(notice: "N,n.png,5,1,all,{dates},no,sat;sun")) == message
}

test "the weekdays column can't be given twice" {
  given = weekly_sheets()
  twice = Sheets {
    ..given,
    notices: "Weekdays,{given.notices}",
    bookings: "weekdays,{given.bookings}",
  }

  expect problems(twice) == """
    notices.csv line 1: two columns have the same name
    bookings.csv line 1: two columns have the same name
    """
}

test "rows whose dates overlap agree on a clip's seconds, even on different weekdays" {
  rows = "A,Keys,k.mp4,5,1,all,2027/1/1,2027/1/31,sat\nB,Keys,k.mp4,9,1,all,2027/1/1,2027/1/31,mon"
  expect problems(weekly_sheets(booking: rows))
    == `bookings.csv line 3: seconds "9" isn't what A gives for the same clip`
}

test "a row whose last weekday has passed isn't over before its until" {
  expect problems(weekly_sheets(booking: "A,Gone,k.mp4,5,1,all,2026/12/1,2027/1/1,mon"))
    == `bookings.csv line 2: shop "Gone" isn't in shops.csv`
}

// Types a word in mixed case and width, with gaps and marks between its letters.
fn mistype(edit rng: random.Rng, word: Str) -> Text {
  gaps: List<Text> = ["_", "-", "\u{ff3f}", "\u{ff0d}", " ", "\u{3000}", "\u{200b}"]
  var typed = ""
  for c in word.chars {
    if not typed.is_empty() and rng.chance(0.2) { typed += gaps[rng.below(gaps.size)] }
    letter = if rng.chance(0.3) { unicode.upper_char(c) } else { c }
    if c is 'a'..='z' and rng.chance(0.3) and Char.of(u32(Int(letter) + 0xfee0)) is some(wide) {
      typed.push_char(wide)
    } else {
      typed.push_char(letter)
    }
  }

  typed
}

test "a heading that speaks of weekdays is refused, unless the real column is there" (seed: Int) {
  var rng = random.new(seed)
  heading =
    mistype(edit rng, each("weekday", "week_days", "曜日", "放映曜日", "曜日指定", "weekdays only"))
  given = weekly_sheets(booking: "B,Keys,k.mp4,5,1,all,2027/1/1,2027/1/31,{each("sat;sun", "")}")
  instead = Sheets {
    ..given,
    notices: given.notices.replace("weekdays", heading),
    bookings: given.bookings.replace("weekdays", heading),
  }

  expect problems(instead) == """
    notices.csv: the heading "{heading}" looks like weekdays, which is missing
    bookings.csv: the heading "{heading}" looks like weekdays, which is missing
    """

  beside = Sheets {
    screens: with_mondays_under(heading, given.screens),
    shops: with_mondays_under(heading, given.shops),
    notices: with_mondays_under(heading, given.notices),
    bookings: with_mondays_under(heading, given.bookings),
  }

  expect parse(beside, january(1)) == parse(given, january(1))
}

fn with_mondays_under(heading: Str, text: Str) -> Text { "{heading},{text.lines().join("\nmon,")}" }

test "any other mistyped heading is ignored" {
  heading = each("days", "wekdays", "week.days", "day of week", "曜", "ようび")
  given = Sheets { ..sheets(), bookings: with_mondays_under(heading, sheets().bookings) }
  expect parse(given, january(1)) == parse(sheets(), january(1))
}
