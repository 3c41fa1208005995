// What has happened in the yard lately. Each connection keeps its own place in it, so a slow
// player holds up nobody.
import server/store
import ./names { Name }

const max_items = 1_000
const bulletin_size = 16_000  // A bulletin ends with the line that takes it to this many bytes.

// `by` isn't told, since that dyer had a reply instead.
data Item { by: Name?, text: Text }

// Items are numbered from 1.
pub type News { items: store.Table<Int, Item> = store.Table(max_rows: max_items) }

pub News is store.Tables

pub fn News.new() -> News { News {} }

pub fn News.latest(self) -> Int { @items.all().reversed().limit(1).keys().first() else 0 }

pub fn News.announce(edit self, text: Str, by: Name? = none) {
  number = @latest() + 1
  @items.remove(number - max_items)
  @items.insert(number, Item { by, text })
}

// As much of the news as is sent at once. It goes through the item whose number is `last`.
pub data Bulletin { lines: Text, last: Int }

// Has a line for each item after the one that the dyer last heard, or for the first of them if
// there are many.
pub fn News.since(self, heard: Int, dyer: Name) -> Bulletin {
  var lines = "", last = heard
  if @latest() - heard > max_items { lines.add("* You missed some of the news.\n") }
  for row in @items.all().after(heard) {
    item = row.value()
    if item.by != dyer { lines.add("* {item.text}\n") }
    last = row.key()
    if lines.size >= bulletin_size { break }
  }

  Bulletin { lines, last }
}

test "a dyer who falls too far behind is told so" {
  var news = News()
  for number in 1..=1_001 { news.announce("{number}") }
  expect news.since(0, "ann").lines.starts_with("* You missed some of the news.\n* 2\n")
  expect news.since(1, "ann").lines.starts_with("* 2\n")
  expect news.since(1_000, "ann") == Bulletin { lines: "* 1001\n", last: 1_001 }
}
